// The dialogs in which a coordinator writes a phrase, and corrects one.
import editing { Draft }
import router
import ../../src/doubts { ShownDoubt }
import ../../src/language { Language }
import ../../src/phrases { Details, ShownPhrase }
import ../../src/state { Topic }
import ./doubt_list { DoubtsToAnswer }
import ./form_dialog { FormDialog }
import ./layout { Field }
import ./new_words { stop_correction, watch_words }
import ./original { original_of }
import ./wording_box { WordingBox }

// `usual` is the code of the language to offer first.
pub view NewPhraseDialog(languages: [Language], usual: Str, on.close) {
  var draft = Draft<Details>.blank()
  live offered = languages.sorted_by(it => it.code != usual)
  var code = @offered.first()?.code else ""

  <FormDialog aria-label="New phrase" on.close={on.close()}>
    <form
      edits={edit @draft}
      key={1}
      on.submit={
        id = await Server.phrases.add(form)
        router.push("/phrases/{id}")
      }
    >
      <h2>"New phrase"</h2>
      <TitleAndTopic details={edit @draft}/>
      <label>
        "Written in"
        <select name="code" value={edit @code}>
          for language in @offered { <option value={language.code}>{language.name}</option> }
        </select>
      </label>
      if (@offered.first_where(it => it.code == @code) else @offered.first()) is some(language) {
        <WordingBox
          label="Wording"
          language={language}
          typed={@draft.text.text()}
          value={edit @draft.text}
        />
      }
      <footer>
        <button type="button" on.click={on.close()}>"Cancel"</button>
        <button class="primary">"Post it"</button>
      </footer>
    </form>
  </FormDialog>
}

// `open` has the open doubts about the original.
pub view CorrectPhraseDialog(phrase: ShownPhrase, open: [ShownDoubt], on.close) {
  var draft = Draft.of(phrase.details)
  var included = open.map(it => it.id)
  live news = watch_words(@draft.text.text(), phrase.details.text)
  live translations = phrase.versions.size - 1

  <FormDialog aria-label="Correction" on.close={on.close()}>
    <form
      edits={edit @draft}
      key={phrase.id}
      on.submit={
        if @news.take_stop(is_check: false) is some(stop) { await stop_correction(stop, form) }
        await Server.phrases.correct(phrase.id, form, doubt_ids: @included)
        on.close()
      }
    >
      <h2>"Correction"</h2>
      <DoubtsToAnswer
        open={open}
        included={edit @included}
        heading="A new wording, but not a new title or topic, will close:"
      />
      <TitleAndTopic details={edit @draft}/>
      <WordingBox
        label="Wording"
        language={original_of(phrase).language}
        typed={@draft.text.text()}
        value={edit @draft.text}
        news={@news}
      />
      <Field
        label="Note for the translators (optional)"
        name="note"
        dir="auto"
        placeholder="What changed, and why?"
        autocomplete="off"
      />
      if @translations > 0 {
        <p class="muted">
          "A new wording will flag {@translations.with_noun("translation", "translations")}. A new title or topic won't."
        </p>
      }
      <footer>
        <button type="button" on.click={on.close()}>"Cancel"</button>
        <button class="primary">"Save"</button>
      </footer>
    </form>
  </FormDialog>
}

view TitleAndTopic(edit details: Draft<Details>) {
  <Field label="Title" value={edit @details.title} required autofocus autocomplete="off"/>
  <label>
    "Topic"
    <select value={edit @details.topic}>
      for topic in Topic.all { <option value={topic.name}>{topic.name}</option> }
    </select>
  </label>
}
