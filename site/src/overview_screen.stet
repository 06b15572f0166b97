// The coordinators' grid of every phrase in every language.
import fields
import icons { Icon }
import extra/data_table { DataTable, Query }
import ../../share/status { Status }
import ../../src/language { Language }
import ../../src/overview { PhraseRow }
import ./badges { StatusIcon, status_label, status_tone }
import ./layout { Layout }
import ./phrase_forms { NewPhraseDialog }
import ./searching
import ./words { Wording }

// The table's own search goes by how letters are encoded. So it's told the answer: `found_by` is
// the search itself, for a phrase that has its words.
data Listed { title: Text, flagged: Int, found_by: Text, row: PhraseRow }

Listed is fields.Fields

fn listed(row: PhraseRow, search: Str) -> Listed {
  found_by = if searching.has_words("{row.title} {row.text}", search) { search } else { "" }
  Listed { title: row.title, flagged: row.flagged, found_by, row }
}

view OverviewScreen() at "/overview" in Layout {
  live all = await Server.overview.of_phrases()
  live columns = columns_for(@all.languages)
  var query = Query {}
  live rows = @all.rows.map(it => listed(it, @query.search))
  live table = data_table.table(
    @rows,
    it => it.row.id,
    @columns,
    @query,
    default_sort: "-flagged,title",
    on.query: @query = value,
  )
  var is_adding = false

  <title>"Phrases"</title>
  <header>
    <hgroup>
      <h1>"Phrases"</h1>
      <p>"Every phrase in every language. The totals count those that are posted."</p>
    </hgroup>
    if @all.languages.is_empty() {
      <a class="button primary" href="/languages">"Add a language first"</a>
    } else {
      <button class="primary" on.click={@is_adding = true}>
        <Icon name={icons.plus}/>"Write a phrase"
      </button>
    }
  </header>
  <Totals rows={@all.rows}/>
  <DataTable
    table={@table}
    label="Phrases"
    empty="There are no phrases yet."
    cards={false}
    class="pin-first"
  >
    view cell(it, field) {
      match field {
        "title" => <TitleCell row={it.row} languages={@all.languages}/>
        "flagged" => "{it.flagged}"
        else => <StatusCell row={it.row} languages={@all.languages} field={field}/>
      }
    }
  </DataTable>
  if @is_adding {
    <NewPhraseDialog
      languages={@all.languages}
      usual={@all.rows.last()?.original else "en"}
      on.close={@is_adding = false}
    />
  }
}

fn field_for(language: Language) -> Text { "in {language.code}" }

fn columns_for(languages: [Language]) -> List<data_table.Column> {
  [
    data_table.column("title", "Phrase", also_shows: ["found_by"]),
    data_table.column("flagged", "Flagged", searchable: false),
  ] + languages.map(it => data_table.column(field_for(it), it.name, has_data: false))
}

view Totals(rows: [PhraseRow]) {
  live statuses = rows.filter(it => it.is_posted).flat_map(it => it.statuses)

  <dl class="stats">
    for status in Status.all if status.hiding_doubt() == status {
      <div>
        <dt>
          <span class={status_tone(status)}><StatusIcon status={status}/></span>
          " {status_label(status)}"
        </dt>
        <dd>"{@statuses.count(it => it.hiding_doubt() == status)}"</dd>
      </div>
    }
  </dl>
}

view TitleCell(row: PhraseRow, languages: [Language]) {
  <div class="two-lines">
    <span>
      <a class="row-link" href="/phrases/{row.id}">{row.title}</a>
      if not row.is_posted { " " <span class="badge">"Taken down"</span> }
    </span>
    if languages.first_where(it => it.code == row.original) is some(language) {
      <Wording class="muted excerpt wide-only" language={language} text={row.text}/>
    }
  </div>
}

view StatusCell(row: PhraseRow, languages: [Language], field: Str) {
  position = languages.find_where(it => field_for(it) == field) else return
  status = row.statuses.get(position) else return

  if languages[position].code == row.original {
    <span class="badge primary mark">"Original"</span>
  } else {
    <span class="mark symbol {status_tone(status)}">
      <StatusIcon status={status}/><span class="sr-only">{status_label(status)}</span>
    </span>
  }
}
