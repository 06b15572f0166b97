// Open doubts, as the team is shown them.
import icons { Icon }
import widgets/relative_time { RelativeTime }
import ../../src/doubts { ShownDoubt }
import ../../src/language { Language }
import ../../src/shown { ShownVersion }
import ./doubt_forms { DismissDialog, RaiseDialog, StillRightDialog }
import ./original { is_original }
import ./words { Wording }

pub fn doubts_about(language: Language, all: [ShownDoubt]) -> List<ShownDoubt> {
  all.filter(it => it.language.code == language.code)
}

// One version's doubts, out of all the phrase's `open` ones, and what can be done about them.
pub view VersionDoubts(phrase_id: Str, version: ShownVersion, open: [ShownDoubt]) {
  live own = doubts_about(version.language, open)
  var is_raising = false
  var is_confirming = false
  var dismissing: ShownDoubt? = none

  <div class="doubts">
    for doubt in @own {
      <DoubtNote doubt={doubt}>
        <DoubtButtons doubt={doubt} on.dismiss={@dismissing = doubt}/>
      </DoubtNote>
    }
    if is_original(version) and @own.any(it => it.may_manage) {
      <button class="small" on.click={@is_confirming = true}>"Say it's still right"</button>
    }
    if not @own.any(it => it.is_mine) {
      <button
        class="link"
        aria-label="Raise a doubt about the {version.language.name}"
        on.click={@is_raising = true}
      >
        <Icon name={icons.message_circle_question_mark}/>"Raise a doubt"
      </button>
    }
  </div>
  if @is_raising {
    <RaiseDialog
      key={version.language.code}
      phrase_id={phrase_id}
      version={version}
      on.close={@is_raising = false}
    />
  }
  if @is_confirming {
    <StillRightDialog
      phrase_id={phrase_id}
      original={version}
      open={@own}
      on.close={@is_confirming = false}
    />
  }
  if @dismissing is some(doubt) {
    <DismissDialog doubt={doubt} on.close={@dismissing = none}/>
  }
}

// The caller draws the dialog for dismissing, so that it stays if someone else closes the doubt.
pub view DoubtButtons(doubt: ShownDoubt, on.dismiss) {
  live subject = "doubt about {doubt.title} in {doubt.language.name}"

  if doubt.is_mine {
    <button
      class="ghost small"
      aria-label="Withdraw your {@subject}"
      on.click={await Server.doubts.withdraw(doubt.phrase_id, doubt.language.code, doubt.id)}
    >
      "Withdraw"
    </button>
  }
  if doubt.may_manage {
    <button
      class="ghost small"
      aria-label="Dismiss {doubt.raiser}'s {@subject}"
      on.click={on.dismiss()}
    >
      "Dismiss"
    </button>
  }
}

pub view DoubtNote(doubt: ShownDoubt, children: view()) {
  <div class="note doubt">
    <p class="reason" dir="auto">{doubt.reason}</p>
    <div class="row">
      <small class="muted">"{doubt.raiser} · " <RelativeTime at={doubt.at} is_past={true}/></small>
      children()
    </div>
    if doubt.is_about_older {
      <small class="muted">"This was about an earlier wording:"</small>
      <Wording language={doubt.language} text={doubt.text}/>
    }
  </div>
}

// A version's `open` doubts, inside a form that can close them. `included` has the ids that its
// save names, which are those that it opened with and any that have been taken up since.
pub view DoubtsToAnswer(open: [ShownDoubt], edit included: List<Text>, heading: Str) {
  live taken = open.filter(it => @included.has(it.id))

  if not @taken.is_empty() {
    <div class="doubts included">
      <strong>{heading}</strong>
      for doubt in @taken { <DoubtNote doubt={doubt}/> }
    </div>
  }
  for doubt in open if not @included.has(doubt.id) {
    <div class="caution" role="alert">
      <strong>"A doubt was raised while you were working."</strong>
      <DoubtNote doubt={doubt}/>
      <p>"It stays open when you save, unless you take it up."</p>
      <button
        type="button"
        aria-label="Take up {doubt.raiser}'s doubt"
        on.click={@included.push(doubt.id)}
      >
        "Take it up"
      </button>
    </div>
  }
}
