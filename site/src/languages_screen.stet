// The coordinators' list of languages.
import icons { Icon }
import extra/data_table
import ../../src/language { Language }
import ../../src/languages
import ./language_forms { EditLanguageDialog, NewLanguageDialog }
import ./layout { Layout }
import ./words { OwnName }

view LanguagesScreen() at "/languages" in Layout {
  live listed = await Server.languages.list()
  var is_adding = false

  live columns = [
    data_table.column("name", "Language"),
    data_table.column("code", "Code"),
    data_table.actions_column("Actions", width: 96),
  ]
  live table = data_table.table(@listed, it => it.code, @columns, is_paged: false)

  <title>"Languages"</title>
  <header>
    <hgroup>
      <h1>"Languages"</h1><p>"The languages that the center keeps its notices in."</p>
    </hgroup>
    <button class="primary" on.click={@is_adding = true}>
      <Icon name={icons.plus}/>"Add a language"
    </button>
  </header>
  <data_table.Table
    table={@table}
    label="Languages"
    empty="Begin with the language that you write your notices in."
  >
    view cell(language, field) {
      match field {
        "name" => <span><strong>{language.name}</strong> " " <OwnName language={language}/></span>
        "actions" => <LanguageButtons language={language}/>
        else => "{@table.cell_text(language, field)}"
      }
    }
  </data_table.Table>
  if @is_adding { <NewLanguageDialog on.close={@is_adding = false}/> }
}

view LanguageButtons(language: Language) {
  var is_editing = false

  <button class="ghost icon small" aria-label="Edit {language.name}" on.click={@is_editing = true}>
    <Icon name={icons.pencil}/>
  </button>
  if @is_editing {
    <EditLanguageDialog key={language.code} language={language} on.close={@is_editing = false}/>
  }
}
