// Every request, including those that are ruled out or uncertain, and so aren't on a tray.
import locale
import extra/data_table { DataTable, FilterOption, column }
import /share/results { Status }
import /share/searches { list_query }
import /src/register { Registered }
import ../parts { StatusBadge }
import ./desk_layout { DeskLayout }
import ./log_list { TestLink }

view RegisterScreen(
  edit search: Text = "",
  edit filter: Text = "",
  edit sort: Text = "",
  edit page: Int = 1,
  edit page_size: Int = 25,
) at "/desk/register" in DeskLayout {
  live query = list_query(@search, @filter, @sort, @page, @page_size)

  live found = await Server.register.list(list_query(@search, @filter, @sort, @page, @page_size))

  live table = data_table.table(
    @found.rows,
    row => row.test.title(),
    columns(),
    @query,
    default_sort: "-asked",
    server_total: @found.total,
    is_loading: @found.query != @query,
    on.query: (@search, @filter, @sort, @page, @page_size) = value.parts(),
  )

  <title>"All requests"</title>
  <DataTable table={@table} label="Requests" empty="Nobody has asked for a test yet.">
    view cell(row, field) { <Cell row={row} field={field}/> }
  </DataTable>
}

fn columns() -> List<data_table.Column> {
  statuses = Status.all.map(it => FilterOption { value: it.name, label: it.title })
  [
    column("test", "Test", sortable: false, cell_class: "wrap"),
    column("status", "Status", options: statuses),
    column("askers", "Asked by", sortable: false, cell_class: "wrap"),
    column("asked", "First asked"),
  ]
}

view Cell(row: Registered, field: Str) {
  match field {
    "test" => <TestLink class="row-link" test={row.test} code={row.test_code}/>
    "status" => <StatusBadge status={row.status}/>
    "askers" => "{row.askers.join(", then ")}"
    else => "{locale.date_time(row.asked_at)}"
  }
}
