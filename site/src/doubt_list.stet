// Open doubts, as the team is shown them.
import widgets/relative_time { RelativeTime }
import ../../src/doubts { ShownDoubt }
import ../../src/language { Language }
import ./words { Wording }

pub fn doubts_about(language: Language, all: [ShownDoubt]) -> List<ShownDoubt> {
  all.filter(it => it.language.code == language.code)
}

pub view DoubtNote(doubt: ShownDoubt, children: view()) {
  <div class="note doubt">
    <p class="reason" dir="auto">{doubt.reason}</p>
    <div class="row">
      <small class="muted">"{doubt.raiser} · " <RelativeTime at={doubt.at} is_past={true}/></small>
      children()
    </div>
    if doubt.is_about_older {
      <small class="muted">"This was about an earlier wording:"</small>
      <Wording language={doubt.language} text={doubt.text}/>
    }
  </div>
}

// A version's `open` doubts, inside a form that can close them. `included` has the ids that its
// save names, which are those that it opened with and any that have been taken up since.
pub view DoubtsToAnswer(open: [ShownDoubt], edit included: List<Text>, heading: Str) {
  live taken = open.filter(it => @included.has(it.id))

  if not @taken.is_empty() {
    <div class="doubts included">
      <strong>{heading}</strong>
      for doubt in @taken { <DoubtNote doubt={doubt}/> }
    </div>
  }
  for doubt in open if not @included.has(doubt.id) {
    <div class="caution" role="alert">
      <strong>"A doubt was raised while you were working."</strong>
      <DoubtNote doubt={doubt}/>
      <p>"It stays open when you save, unless you take it up."</p>
      <button
        type="button"
        aria-label="Take up {doubt.raiser}'s doubt"
        on.click={@included.push(doubt.id)}
      >
        "Take it up"
      </button>
    </div>
  }
}
