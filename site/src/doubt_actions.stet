// Open doubts, with the buttons that raise and close them.
import icons { Icon }
import ../../src/doubts { ShownDoubt }
import ../../src/shown { ShownVersion }
import ./doubt_forms { DismissDialog, RaiseDialog, StillRightDialog }
import ./doubt_list { DoubtNote, doubts_about }
import ./original { is_original }

// One version's doubts, out of all the phrase's `open` ones, and what can be done about them.
pub view VersionDoubts(phrase_id: Str, version: ShownVersion, open: [ShownDoubt]) {
  live own = doubts_about(version.language, open)
  var is_raising = false
  var is_confirming = false
  var dismissing: ShownDoubt? = none

  <div class="doubts">
    for doubt in @own {
      <DoubtNote doubt={doubt}>
        <DoubtButtons doubt={doubt} on.dismiss={@dismissing = doubt}/>
      </DoubtNote>
    }
    if is_original(version) and @own.any(it => it.may_manage) {
      <button class="small" on.click={@is_confirming = true}>"Say it's still right"</button>
    }
    if not @own.any(it => it.is_mine) {
      <button
        class="link"
        aria-label="Raise a doubt about the {version.language.name}"
        on.click={@is_raising = true}
      >
        <Icon name={icons.message_circle_question_mark}/>"Raise a doubt"
      </button>
    }
  </div>
  if @is_raising {
    <RaiseDialog
      key={version.language.code}
      phrase_id={phrase_id}
      version={version}
      on.close={@is_raising = false}
    />
  }
  if @is_confirming {
    <StillRightDialog
      phrase_id={phrase_id}
      original={version}
      open={@own}
      on.close={@is_confirming = false}
    />
  }
  if @dismissing is some(doubt) {
    <DismissDialog doubt={doubt} on.close={@dismissing = none}/>
  }
}

// The caller draws the dialog for dismissing, so that it stays if someone else closes the doubt.
pub view DoubtButtons(doubt: ShownDoubt, on.dismiss) {
  live subject = "doubt about {doubt.title} in {doubt.language.name}"

  if doubt.is_mine {
    <button
      class="ghost small"
      aria-label="Withdraw your {@subject}"
      on.click={await Server.doubts.withdraw(doubt.phrase_id, doubt.language.code, doubt.id)}
    >
      "Withdraw"
    </button>
  }
  if doubt.may_manage {
    <button
      class="ghost small"
      aria-label="Dismiss {doubt.raiser}'s {@subject}"
      on.click={on.dismiss()}
    >
      "Dismiss"
    </button>
  }
}
