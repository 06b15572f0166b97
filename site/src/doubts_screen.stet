// The coordinators' list of every open doubt.
import extra/data_table
import ../../src/doubts { ShownDoubt }
import ./doubt_actions { DoubtButtons }
import ./doubt_forms { DismissDialog }
import ./doubt_list { DoubtNote }
import ./layout { Layout }
import ./words { Wording }

view DoubtsScreen() at "/doubts" in Layout {
  live open = await Server.doubts.list()
  var dismissing: ShownDoubt? = none

  live columns = [
    data_table.column("title", "Version", sortable: false, cell_class: "wrap"),
    data_table.column("reason", "Doubt", sortable: false, cell_class: "wrap"),
    data_table.actions_column("Actions", width: 190),
  ]
  live table = data_table.table(@open, it => it.id, @columns)

  <title>"Doubts"</title>
  <hgroup>
    <h1>"Doubts"</h1>
    <p>"Every open doubt about a posted phrase, oldest first."</p>
  </hgroup>
  <data_table.Table table={@table} label="Doubts" empty="There are no open doubts.">
    view cell(doubt, field) {
      match field {
        "title" => <VersionCell doubt={doubt}/>
        "reason" => <DoubtNote doubt={doubt}/>
        else => <DoubtButtons doubt={doubt} on.dismiss={@dismissing = doubt}/>
      }
    }
  </data_table.Table>
  <data_table.Footer table={@table}/>
  if @dismissing is some(doubt) {
    <DismissDialog doubt={doubt} on.close={@dismissing = none}/>
  }
}

view VersionCell(doubt: ShownDoubt) {
  <div class="two-lines">
    <a href="/phrases/{doubt.phrase_id}">"{doubt.title} in {doubt.language.name}"</a>
    if doubt.is_about_original { <span class="badge primary">"About an original"</span> }
    if not doubt.is_about_older { <Wording language={doubt.language} text={doubt.text}/> }
  </div>
}
