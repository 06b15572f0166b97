// Where a translator chooses a source, and writes or checks their version beside it.
import editing { Draft }
import locale
import router
import widgets/toasts
import ../../share/status { Status }
import ../../src/language { Language }
import ../../src/shown { ShownVersion }
import ../../src/translations
import ../../src/workbench { Workbench }
import ./badges { StatusBadge }
import ./doubt_list { DoubtsToAnswer, doubts_about }
import ./layout { Field, Layout }
import ./new_words { stop_translation, watch_words }
import ./source_panel { SourcePanel }
import ./wording_box { WordingBox }

view WorkbenchScreen(
  id: Text,
  code: Text,
  from_desk: Bool = false,
) at "/phrases/{id}/into/{code}" in Layout {
  live bench = await Server.workbench.open(id, code)

  // The rest of the screen follows other people's changes, but this doesn't. It's the wording that
  // the translator has been reading, so it's what their work is marked against, and only they can
  // replace it.
  var source = @bench.usual_source

  fn leave() {
    if from_desk { router.return_to("/desk") } else { router.return_to("/phrases/{id}") }
  }

  <title>"{@bench.title} in {@bench.language.name}"</title>
  <header>
    <hgroup>
      <h1>"{@bench.title} in {@bench.language.name}"</h1>
      <p><a href="/phrases/{id}">"See the whole chain"</a></p>
    </hgroup>
    <StatusBadge status={@bench.version?.status else :missing}/>
  </header>
  <div class="bench">
    <SourcePanel bench={@bench} source={@source} on.choose={@source = value}/>
    <TranslationForm
      bench={@bench}
      source={@source}
      on.save={
        report_outcome(@bench, @source.language.name)
        leave()
      }
      on.cancel={leave()}
    />
  </div>
}

fn report_outcome(saved: Workbench, source: Str) {
  match saved.version?.status {
    some(:source_changed) => toasts.show(
      "Saved against the {source} that you saw. That has since been corrected, so yours needs another look.",
      kind: :warning,
      duration: 15s,
    )
    some(:in_doubt) => toasts.show(
      "Saved. The {saved.language.name} is still in doubt, because of a doubt that was raised while you were working.",
      kind: :warning,
      duration: 15s,
    )
    some(:waiting) => toasts.show("Saved. It won't be current until the {source} is.")
    else => toasts.show("Saved. The {saved.language.name} is current.", kind: :success)
  }
}

view TranslationForm(bench: Workbench, source: ShownVersion, on.save, on.cancel) {
  var draft = Draft.of(bench.version?.text)

  // After a reload, typing is only put back in a form that has the same key. So words that were
  // written for one wording never turn up, ready to save, beside a newer one.
  var opened_on = "{source.language.code} {source.number}"

  live news = watch_words(@draft.text(), bench.version?.text else "")
  live is_check = bench.version?.text == @draft.text().trim()

  live doubts = doubts_about(bench.language, bench.doubts)
  var included = @doubts.map(it => it.id)
  live is_answering = @doubts.any(it => @included.has(it.id))

  <form
    class="card"
    edits={edit @draft}
    key={@opened_on}
    on.submit={
      if @news.take_stop(is_check: @is_check) is some(stop) { await stop_translation(stop, form) }
      await Server.translations.save(
        bench.id,
        bench.language.code,
        source.language.code,
        source.number,
        form,
        must_record: @news.has_had_arrival,
        doubt_ids: @included,
      )
      await on.save()
    }
  >
    <DoubtsToAnswer
      open={@doubts}
      included={edit @included}
      heading="New words, or a note on why it's still right, will close:"
    />
    <WordingBox
      label="Your {bench.language.name}"
      language={bench.language}
      typed={@draft.text()}
      value={edit @draft}
      news={@news}
    />
    if not bench.downstream.is_empty() {
      <p class="muted">"New words here will flag {locale.list(bench.downstream)}."</p>
    }
    if bench.version is not none {
      <Field
        label={
          if @is_answering {
            "Note, as your answer"
          } else {
            "Note for other translators (optional)"
          }
        }
        name="note"
        dir="auto"
        placeholder={
          if @is_answering {
            "What changed, or why is it still right?"
          } else {
            "What changed, and why?"
          }
        }
        autocomplete="off"
      />
    }
    <footer>
      <button type="button" on.click={on.cancel()}>"Cancel"</button>
      <button class="primary">{save_label(bench.version is none, @is_check)}</button>
    </footer>
  </form>
}

fn save_label(is_new: Bool, is_check: Bool) -> Text {
  if is_new { return "Save translation" }
  if is_check { "It's still right" } else { "Save correction" }
}

// The button by which other screens lead here.
pub view WorkbenchLink(
  id: Str,
  title: Str,
  language: Language,
  status: Status,
  from_desk: Bool = false,
) {
  live verb = link_verb(status)

  <a
    class="button"
    href="/phrases/{id}/into/{language.code}?from_desk={from_desk}"
    aria-label="{@verb}: {title} in {language.name}"
  >
    {@verb}
  </a>
}

fn link_verb(status: Status) -> Literal {
  if status == :missing { return "Translate" }
  if status.is_translators_turn() { "Review" } else { "Edit" }
}
