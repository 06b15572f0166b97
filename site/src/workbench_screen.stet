// Where a translator chooses a source, and writes or checks their version beside it.
import calls { Edit }
import editing { Draft }
import locale
import router
import widgets/toasts
import ../../src/chain { Status, Words }
import ../../src/language { Language }
import ../../src/shown { ShownVersion }
import ../../src/translations
import ../../src/workbench { Workbench }
import ./arrival { Arrival, ArrivalNotice }
import ./badges { StatusBadge }
import ./doubt_list { DoubtsToAnswer, doubts_about }
import ./layout { Field, Layout }
import ./source_panel { SourcePanel }
import ./wording_box { WordingBox }

view WorkbenchScreen(
  id: Text,
  code: Text,
  from_desk: Bool = false,
) at "/phrases/{id}/into/{code}" in Layout {
  live bench = await Server.workbench.open(id, code)

  // The rest of the screen follows other people's changes, but this doesn't. It's the wording that
  // the translator has been reading, so it's what their work is marked against, and only they can
  // replace it.
  var source = @bench.usual_source

  fn leave() {
    if from_desk { router.return_to("/desk") } else { router.return_to("/phrases/{id}") }
  }

  <title>"{@bench.title} in {@bench.language.name}"</title>
  <header>
    <hgroup>
      <h1>"{@bench.title} in {@bench.language.name}"</h1>
      <p><a href="/phrases/{id}">"See the whole chain"</a></p>
    </hgroup>
    <StatusBadge status={@bench.version?.status else :missing}/>
  </header>
  <div class="bench">
    <SourcePanel bench={@bench} source={@source} on.choose={@source = value}/>
    <TranslationForm
      bench={@bench}
      source={@source}
      on.save={
        report_outcome(@bench, @source.language.name)
        leave()
      }
      on.cancel={leave()}
    />
  </div>
}

fn report_outcome(saved: Workbench, source: Str) {
  match saved.version?.status {
    some(:source_changed) => toasts.show(
      "Saved against the {source} that you saw. That has since been corrected, so yours needs another look.",
      kind: :warning,
      duration: 15s,
    )
    some(:in_doubt) => toasts.show(
      "Saved. The {saved.language.name} is still in doubt, because of a doubt that was raised while you were working.",
      kind: :warning,
      duration: 15s,
    )
    some(:waiting) => toasts.show("Saved. It won't be current until the {source} is.")
    else => toasts.show("Saved. The {saved.language.name} is current.", kind: :success)
  }
}

view TranslationForm(bench: Workbench, source: ShownVersion, on.save, on.cancel) {
  var draft = Draft.of(bench.version?.text)

  // After a reload, typing is only put back in a form that has the same key. So words that were
  // written for one wording never turn up, ready to save, beside a newer one.
  var opened_on = "{source.language.code} {source.number}"

  live saved_text = bench.version?.text else ""
  live is_check = bench.version?.text == @draft.text().trim()

  live doubts = doubts_about(bench.language, bench.doubts)
  var included = @doubts.map(it => it.id)
  live is_answering = @doubts.any(it => @included.has(it.id))

  // The saved words that the box last held. It's none while the box has the translator's own, and
  // then the form itself asks about someone else's change.
  var untouched_text: Text? = some(@saved_text)
  var arrived: Arrival? = none

  task notice_new_words {
    restart on @draft.text(), @saved_text

    if @untouched_text == @draft.text() { return }
    if @draft.text() != @saved_text {
      @untouched_text = none
      return
    }

    if @untouched_text is some(replaced) {
      before = if @arrived is some(it) and it.is_unread { it.before } else { replaced }
      @arrived = Arrival { before, after: @saved_text }
    }

    @untouched_text = @saved_text
  }

  <form
    class="card"
    edits={edit @draft}
    key={@opened_on}
    on.submit={
      if @is_check and @arrived is some(it) and it.is_unread {
        @arrived = Arrival { ..it, is_unread: false }
        await ask_to_read(form)
      }

      await Server.translations.save(
        bench.id,
        bench.language.code,
        source.language.code,
        source.number,
        form,
        must_record: @arrived is not none,
        doubt_ids: @included,
      )
      await on.save()
    }
  >
    <DoubtsToAnswer
      open={@doubts}
      included={edit @included}
      heading="New words, or a note on why it's still right, will close:"
    />
    <WordingBox
      label="Your {bench.language.name}"
      language={bench.language}
      typed={@draft.text()}
      value={edit @draft}
    />
    if @arrived is some(it) and it.after == @saved_text {
      <ArrivalNotice language={bench.language} arrival={it}/>
    }
    if not bench.downstream.is_empty() {
      <p class="muted">"New words here will flag {locale.list(bench.downstream)}."</p>
    }
    if bench.version is not none {
      <Field
        label={
          if @is_answering {
            "Note, as your answer"
          } else {
            "Note for other translators (optional)"
          }
        }
        name="note"
        dir="auto"
        placeholder={
          if @is_answering {
            "What changed, or why is it still right?"
          } else {
            "What changed, and why?"
          }
        }
        autocomplete="off"
      />
    }
    <footer>
      <button type="button" on.click={on.cancel()}>"Cancel"</button>
      <button class="primary">{save_label(bench.version is none, @is_check)}</button>
    </footer>
  </form>
}

// Taking the Edit spends any stop of the form's own on this press too, and not on the next.
fn ask_to_read(_change: Edit<Words?>) {
  await sleep(500ms)  // A form takes no press while it waits, so a double click can't get past.
  fail calls.invalid(
    "Nothing was saved. Read the new words in the box, and press again if they're right."
  )
}

fn save_label(is_new: Bool, is_check: Bool) -> Text {
  if is_new { return "Save translation" }
  if is_check { "It's still right" } else { "Save correction" }
}

// The button by which other screens lead here.
pub view WorkbenchLink(
  id: Str,
  title: Str,
  language: Language,
  status: Status,
  from_desk: Bool = false,
) {
  live verb = match status {
    :missing => "Translate"
    :source_changed | :in_doubt => "Review"
    :current | :waiting => "Edit"
  }

  <a
    class="button"
    href="/phrases/{id}/into/{language.code}?from_desk={from_desk}"
    aria-label="{@verb}: {title} in {language.name}"
  >
    {@verb}
  </a>
}
