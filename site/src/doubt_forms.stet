// The dialogs in which a doubt is raised or closed.
import ../../src/doubts { ShownDoubt }
import ../../src/phrases
import ../../src/shown { ShownVersion }
import ./corrected_notice { CorrectedNotice }
import ./doubt_list { DoubtNote, DoubtsToAnswer }
import ./form_dialog { FormDialog }
import ./layout { Field }
import ./original { is_original }
import ./words { Wording }

pub view RaiseDialog(phrase_id: Str, version: ShownVersion, on.close) {
  var seen = version

  <FormDialog aria-label="Raise a doubt" on.close={on.close()}>
    <form
      key={version.language.code}
      on.submit={
        // allow(unchecked-edit): The field starts blank, and replaces nothing.
        _ = await Server.doubts.raise(phrase_id, @seen.language.code, @seen.number, form)
        on.close()
      }
    >
      <h2>"A doubt about the {version.language.name}"</h2>
      <SeenWording phrase_id={phrase_id} seen={edit @seen}/>
      <Field label="Your reason" name="reason" dir="auto" required autofocus autocomplete="off"/>
      <p class="muted">
        if is_original(version) {
          "This goes to the coordinators, and flags nothing."
        } else {
          "This version and those below it won't be current until your doubt is closed."
        }
        " Only the team sees your name and your reason."
      </p>
      <footer>
        <button type="button" on.click={on.close()}>"Cancel"</button>
        <button class="primary">"Raise it"</button>
      </footer>
    </form>
  </FormDialog>
}

pub view DismissDialog(doubt: ShownDoubt, on.close) {
  <FormDialog aria-label="Dismiss a doubt" on.close={on.close()}>
    <form
      key={doubt.id}
      on.submit={
        // allow(unchecked-edit): The field starts blank, and replaces nothing.
        await Server.doubts.dismiss(doubt.phrase_id, doubt.language.code, doubt.id, form)
        on.close()
      }
    >
      <h2>"Dismiss a doubt about the {doubt.language.name}"</h2>
      <DoubtNote doubt={doubt}/>
      <Field label="Your reason" name="reason" dir="auto" required autofocus autocomplete="off"/>
      <footer>
        <button type="button" on.click={on.close()}>"Cancel"</button>
        <button class="primary">"Dismiss it"</button>
      </footer>
    </form>
  </FormDialog>
}

// Where a coordinator answers the `open` doubts about an original, and keeps its words.
pub view StillRightDialog(phrase_id: Str, original: ShownVersion, open: [ShownDoubt], on.close) {
  var seen = original
  var included = open.map(it => it.id)

  <FormDialog aria-label="The original is still right" on.close={on.close()}>
    <form
      key={phrase_id}
      on.submit={
        // allow(unchecked-edit): The field starts blank, and replaces nothing.
        await Server.phrases.confirm(phrase_id, @seen.number, @included, form)
        on.close()
      }
    >
      <h2>"The original is still right"</h2>
      <SeenWording phrase_id={phrase_id} seen={edit @seen}/>
      <DoubtsToAnswer open={open} included={edit @included} heading="Your answer will close:"/>
      <Field label="Your answer" name="note" dir="auto" required autofocus autocomplete="off"/>
      <footer>
        <button type="button" on.click={on.close()}>"Cancel"</button>
        <button class="primary">"It's still right"</button>
      </footer>
    </form>
  </FormDialog>
}

// Shows a version as it stands. If that's newer than `seen`, only a press of theirs moves `seen`
// on.
view SeenWording(phrase_id: Str, edit seen: ShownVersion) {
  live phrase = Server.phrases.get(phrase_id)
  live latest =
    copy (@phrase?.versions.first_where(it => it.language.code == @seen.language.code) else @seen)

  <Wording language={@latest.language} text={@latest.text}/>
  if @latest.number != @seen.number { <CorrectedNotice latest={@latest} seen={edit @seen}/> }
}
