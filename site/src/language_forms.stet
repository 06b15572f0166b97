// The dialogs that add a language and edit one.
import editing { Draft }
import ../../src/language { Language }
import ../../src/languages
import ./form_dialog { FormDialog }
import ./layout { Field }

pub view NewLanguageDialog(on.close) {
  var draft = Draft<Language>.blank()

  <FormDialog aria-label="New language" on.close={on.close()}>
    <form
      edits={edit @draft}
      key={1}
      on.submit={
        await Server.languages.add(form)
        on.close()
      }
    >
      <h2>"New language"</h2>
      <LanguageFields language={edit @draft} is_new={true} on.cancel={on.close()}/>
    </form>
  </FormDialog>
}

pub view EditLanguageDialog(language: Language, on.close) {
  var draft = Draft.of(language)

  <FormDialog aria-label={language.name} on.close={on.close()}>
    <form
      edits={edit @draft}
      key={language.code}
      on.submit={
        await Server.languages.update(language.code, form)
        on.close()
      }
    >
      <h2>{language.name}</h2>
      <LanguageFields language={edit @draft} is_new={false} on.cancel={on.close()}/>
    </form>
  </FormDialog>
}

view LanguageFields(edit language: Draft<Language>, is_new: Bool, on.cancel) {
  <Field label="Name in English" value={edit @language.name} required autofocus/>
  <Field label="Name in the language itself" value={edit @language.own_name} dir="auto" required/>
  if is_new {
    <Field
      label="Code"
      value={edit @language.code}
      placeholder="Such as es, ar or zh-hant"
      autocapitalize="none"
      required
    />
  }
  <label>
    <input type="checkbox" checked={edit @language.is_right_to_left}/>"Written from right to left"
  </label>
  <fieldset>
    <legend>"Labels for its readers (optional)"</legend>
    <Field label="How to say “Current”" value={edit @language.labels.current} dir="auto"/>
    <Field
      label="How to say “Awaiting another look”"
      value={edit @language.labels.awaiting}
      dir="auto"
    />
    <Field
      label="How to say “Not translated yet”"
      value={edit @language.labels.missing}
      dir="auto"
    />
  </fieldset>
  <footer>
    <button type="button" on.click={on.cancel()}>"Cancel"</button>
    <button class="primary">"Save"</button>
  </footer>
}
