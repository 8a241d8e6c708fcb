// Every request, including those that are ruled out or uncertain, and so aren't on a tray.
import calls
import locale
import extra/data_table { DataTable, FilterOption, column }
import /share/results { Status }
import /share/searches { list_query }
import /src/register { Registered }
import ../parts { PersonName, StatusBadge }
import ./desk_layout { DeskLayout }
import ./log_list { TestLink }
import ./private_search { private_search }

view RegisterScreen(
  edit searching: Bool = false,
  edit filter: Text = "",
  edit sort: Text = "",
  edit page: Int = 1,
  edit page_size: Int = 25,
) at "/desk/register" in DeskLayout {
  live search = private_search("register", @searching, on.set: @searching = value)
  live query = list_query(@search.text, @filter, @sort, @page, @page_size)
  live latest = Server.register.list(@query)
  live found = calls.keep_previous(@latest)
  live table = data_table.table(
    @found.value?.rows else [],
    row => row.test.title(),
    columns(),
    @query,
    default_sort: "-asked",
    server_total: @found.value?.total else 0,
    is_loading: @latest is none,
    on.query: {
      @search.set(value.search)
      (@filter, @sort, @page, @page_size) = (value.filter, value.sort, value.page, value.page_size)
    },
  )

  <title>"All requests"</title>
  <DataTable table={@table} label="Requests" empty="Nobody has asked for a test yet.">
    view cell(row, field) { <Cell row={row} field={field}/> }
  </DataTable>
}

fn columns() -> List<data_table.Column> {
  statuses = Status.all.map(it => FilterOption { value: it.name, label: it.title })
  [
    column("test", "Test", sortable: false, cell_class: "wrap"),
    column("status", "Status", options: statuses),
    column("askers", "Asked by", sortable: false, cell_class: "wrap"),
    column("asked", "First asked"),
  ]
}

view Cell(row: Registered, field: Str) {
  match field {
    "test" => <TestLink class="row-link" test={row.test} code={row.test_code}/>
    "status" => <StatusBadge status={row.status}/>
    "askers" => {
      for turn, name in row.askers key turn {
        if turn > 0 { ", then " }
        <PersonName name={name}/>
      }
    }
    else => "{locale.date_time(row.asked_at)}"
  }
}
