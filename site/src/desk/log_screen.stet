// Every result, undoing and handling note, newest first.
import locale
import extra/data_table { DataTable, column }
import /share/searches { list_query }
import /src/history { LogLine }
import ./desk_layout { DeskLayout }
import ./log_list { KindBadge, TestLink }

view LogScreen(
  edit search: Text = "",
  edit page: Int = 1,
  edit page_size: Int = 25,
) at "/desk/log" in DeskLayout {
  live query = list_query(@search, "", "", @page, @page_size)
  live found = await Server.history.log(list_query(@search, "", "", @page, @page_size))
  live table = data_table.table(
    @found.rows,
    line => line.id,
    columns(),
    @query,
    server_total: @found.total,
    is_loading: @found.query != @query,
    on.query: (@search, @page, @page_size) = (value.search, value.page, value.page_size),
  )

  <title>"The desk's log"</title>
  <DataTable table={@table} label="Log" empty="No results have been recorded yet.">
    view cell(line, field) { <Cell line={line} field={field}/> }
  </DataTable>
}

fn columns() -> List<data_table.Column> {
  [
    column("test", "Test", sortable: false, cell_class: "wrap"),
    column("kind", "Entry", sortable: false),
    column("note", "Handling note", sortable: false, cell_class: "wrap"),
    column("cataloger", "Cataloger", sortable: false),
    column("at", "When", sortable: false),
  ]
}

view Cell(line: LogLine, field: Str) {
  match field {
    "test" => <TestLink class="row-link" test={line.test} code={line.test_code}/>
    "kind" => <KindBadge kind={line.kind}/>
    "note" => <span class="prose" dir="auto">{line.note}</span>
    "cataloger" => "{line.cataloger}"
    else => "{locale.date_time(line.at)}"
  }
}
