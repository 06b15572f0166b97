// Asks before an entry's words are put back in their version.
import calls { Seen }
import widgets/toasts
import ../../share/status { Status }
import ../../src/doubts { ShownDoubt }
import ../../src/history { Event }
import ../../src/shown { ShownVersion }
import ./corrected_notice { CorrectedNotice }
import ./doubt_list { DoubtsToAnswer }
import ./form_dialog { FormDialog }
import ./layout { Field }
import ./words { Difference }

// `version` is as it stands now, and `open` has the doubts about it.
pub view PutBackDialog(
  phrase_id: Str,
  entry: Event,
  version: ShownVersion,
  open: [ShownDoubt],
  on.close,
) {
  var seen = version
  var included = open.map(it => it.id)
  live language = entry.language

  <FormDialog aria-label="Put a wording back" on.close={on.close()}>
    <form
      key={entry.id}
      on.submit={
        status = await Server.history.put_back(
          phrase_id,
          @language.code,
          entry.id,
          // allow(unchecked-edit): Only a press of theirs moves `seen` on.
          Seen.of(@seen.text),
          @included,
          form,
        )
        report(@language.name, status)
        on.close()
      }
    >
      <h2>"Put back wording {entry.number} of the {@language.name}?"</h2>
      if version.text == entry.text {
        <p class="caution" role="alert">"The {@language.name} already has those words now."</p>
      } else {
        if version.text != @seen.text { <CorrectedNotice latest={version} seen={edit @seen}/> }
        <div class="proposed">
          <small class="muted">"The words will change like this:"</small>
          <Difference language={@language} before={version.text} after={entry.text}/>
        </div>
      }
      <p class="muted">
        if entry.source is some(source) {
          "It will be marked against {source.language_name} wording {source.number}, which those words were made from."
        } else {
          "The title and the topic stay as they are."
        }
        " Anything translated from it will be flagged."
      </p>
      <DoubtsToAnswer open={open} included={edit @included} heading="Putting it back will close:"/>
      <Field label="Note (optional)" name="note" dir="auto" autofocus autocomplete="off"/>
      <footer>
        <button type="button" on.click={on.close()}>"Cancel"</button>
        <button class="primary">"Put it back"</button>
      </footer>
    </form>
  </FormDialog>
}

fn report(language: Str, status: Status) {
  message = "The wording is back. The {language} {standing(status)}."
  if status == :current {
    toasts.show(message, kind: :success)
  } else {
    toasts.show(message, kind: :warning, duration: 15s)
  }
}

table standing(status: Status) -> Literal {
  :current        => "is current"
  :source_changed => "awaits another look, since its source has been corrected"
  :waiting        => "is waiting on its source"
  :missing        => "isn't translated yet"
  :in_doubt       => "is still in doubt"
}
