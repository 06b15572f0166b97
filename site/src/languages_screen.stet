// The coordinators' list of languages, which shows where the relay is held up, and who could help.
import icons { Icon }
import extra/data_table
import widgets/dialog
import ../../src/languages
import ../../src/overview { LanguageRow }
import ../../src/people { Person }
import ./language_forms { EditLanguageDialog, NewLanguageDialog }
import ./layout { Layout }
import ./words { OwnName }

view LanguagesScreen() at "/languages" in Layout {
  live rows = await Server.overview.of_languages()
  live everyone = await Server.people.list()
  var is_adding = false
  var edited_code: Text? = none

  live columns = [
    data_table.column("language.name", "Language"),
    data_table.column("translators", "Translators", cell_class: "wrap", has_data: false),
    data_table.column("current", "Current"),
    data_table.column("flagged", "Flagged"),
    data_table.column("missing", "Not translated"),
    data_table.column("holding_up", "Holding up"),
    data_table.actions_column("Actions", width: 96),
  ]
  live table = data_table.table(@rows, it => it.language.code, @columns, is_paged: false)

  <title>"Languages"</title>
  <header>
    <hgroup>
      <h1>"Languages"</h1>
      <p>
        "A language holds up the versions below it while it's in doubt, or awaits another look."
      </p>
    </hgroup>
    <button class="primary" on.click={@is_adding = true}>
      <Icon name={icons.plus}/>"Add a language"
    </button>
  </header>
  <data_table.Table
    table={@table}
    label="Languages"
    empty="Begin with the language that you write your notices in."
  >
    view cell(row, field) {
      match field {
        "language.name" => <div class="two-lines">
          <strong>{row.language.name}</strong>
          <small class="muted"><OwnName language={row.language}/></small>
        </div>
        "translators" => <Translators everyone={@everyone} code={row.language.code}/>
        "actions" => <LanguageButtons row={row} on.choose={@edited_code = row.language.code}/>
        else => "{@table.cell_text(row, field)}"
      }
    }
  </data_table.Table>
  if @is_adding { <NewLanguageDialog on.close={@is_adding = false}/> }
  if @rows.first_where(it => it.language.code == @edited_code) is some(edited) {
    <EditLanguageDialog
      key={edited.language.code}
      language={edited.language}
      on.close={@edited_code = none}
    />
  }
}

view Translators(everyone: [Person], code: Str) {
  live able = everyone.filter(it => it.languages.has(code) and not it.is_disabled)

  if @able.is_empty() {
    <span class="badge">"Nobody"</span>
  } else {
    {@able.map(it => it.name).join(", ")}
  }
}

view LanguageButtons(row: LanguageRow, on.choose) {
  live language = row.language

  fn ask_to_remove() {
    if await dialog.confirm(
      "Remove {@language.name}?",
      detail: "Nobody will be assigned to it any more.",
      accept: "Remove",
      is_destructive: true,
    ) {
      await Server.languages.remove(@language.code)
    }
  }

  if not row.is_used {
    <button
      class="ghost icon small"
      aria-label="Remove {@language.name}"
      on.click={await ask_to_remove()}
    >
      <Icon name={icons.trash_2}/>
    </button>
  }
  <button class="ghost icon small" aria-label="Edit {@language.name}" on.click={on.choose()}>
    <Icon name={icons.pencil}/>
  </button>
}
