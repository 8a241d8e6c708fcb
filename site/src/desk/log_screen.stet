// Every result, undoing and handling note, newest first.
import calls
import locale
import storage
import extra/data_table { DataTable, column }
import /share/searches { list_query }
import /src/history { LogLine }
import ./desk_layout { DeskLayout }
import ./log_list { KindBadge, TestLink }
import ../parts { PersonName }

// A search may name both fragments of a test, so the address only says that there is one. This
// keeps it for Back or a reload, until a sign-out erases it.
live search = storage.slot("log search", Text(""), area: :session)

view LogScreen(
  edit searching: Bool = false,
  edit page: Int = 1,
  edit page_size: Int = 25,
) at "/desk/log" in DeskLayout {
  live query = list_query(if @searching { @search.value } else { "" }, "", "", @page, @page_size)
  live latest = Server.history.log(@query)
  live found = calls.keep_previous(@latest)
  live table = data_table.table(
    @found.value?.rows else [],
    line => line.id,
    columns(),
    @query,
    server_total: @found.value?.total else 0,
    is_loading: @latest is none,
    on.query: {
      @search.set(value.search)
      @searching = not value.search.is_empty()
      (@page, @page_size) = (value.page, value.page_size)
    },
  )

  <title>"The desk's log"</title>
  <DataTable table={@table} label="Log" empty="No results have been recorded yet.">
    view cell(line, field) { <Cell line={line} field={field}/> }
  </DataTable>
}

fn columns() -> List<data_table.Column> {
  [
    column("test", "Test", sortable: false, cell_class: "wrap"),
    column("kind", "Entry", sortable: false),
    column("note", "Handling note", sortable: false, cell_class: "wrap"),
    column("cataloger", "Cataloger", sortable: false),
    column("at", "When", sortable: false),
  ]
}

view Cell(line: LogLine, field: Str) {
  match field {
    "test" => <TestLink class="row-link" test={line.test} code={line.test_code}/>
    "kind" => <KindBadge kind={line.kind}/>
    "note" => <span class="prose" dir="auto">{line.note}</span>
    "cataloger" => <PersonName name={line.cataloger}/>
    else => "{locale.date_time(line.at)}"
  }
}
