// Every result, undoing and handling note, newest first.
import calls
import locale
import extra/data_table { DataTable, column }
import /share/searches { list_query }
import /src/history { LogLine }
import ./desk_layout { DeskLayout }
import ./log_list { KindBadge, TestLink }
import ./private_search { private_search }
import ../parts { PersonName }

view LogScreen(
  edit searching: Bool = false,
  edit page: Int = 1,
  edit page_size: Int = 25,
) at "/desk/log" in DeskLayout {
  live search = private_search("log", @searching, on.set: @searching = value)
  live query = list_query(@search.text, "", "", @page, @page_size)
  live latest = Server.history.log(@query)
  live found = calls.keep_previous(@latest)
  live table = data_table.table(
    @found.value?.rows else [],
    line => line.id,
    columns(),
    @query,
    server_total: @found.value?.total else 0,
    is_loading: @latest is none,
    on.query: {
      @search.set(value.search)
      (@page, @page_size) = (value.page, value.page_size)
    },
  )

  <title>"The desk's log"</title>
  <DataTable table={@table} label="Log" empty="No results have been recorded yet.">
    view cell(line, field) { <Cell line={line} field={field}/> }
  </DataTable>
}

fn columns() -> List<data_table.Column> {
  [
    column("test", "Test", sortable: false, cell_class: "wrap"),
    column("kind", "Entry", sortable: false),
    column("note", "Handling note", sortable: false, cell_class: "wrap"),
    column("cataloger", "Cataloger", sortable: false),
    column("at", "When", sortable: false),
  ]
}

view Cell(line: LogLine, field: Str) {
  match field {
    "test" => <TestLink class="row-link" test={line.test} code={line.test_code}/>
    "kind" => <KindBadge kind={line.kind}/>
    "note" => <span class="prose" dir="auto">{line.note}</span>
    "cataloger" => <PersonName name={line.cataloger}/>
    else => "{locale.date_time(line.at)}"
  }
}
