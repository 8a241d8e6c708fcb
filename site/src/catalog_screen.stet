// The whole catalog, to search and sort. The server sends a page at a time.
import extra/data_table { DataTable, FilterOption, column }
import /share/fragments { Genre, Period }
import /share/searches { list_query }
import /src/account
import /src/catalog { Listing }
import ./layout { Shell }

view CatalogScreen(
  edit search: Text = "",
  edit filter: Text = "",
  edit sort: Text = "",
  edit page: Int = 1,
  edit page_size: Int = 25,
) at "/fragments" in Shell {
  live query = list_query(@search, @filter, @sort, @page, @page_size)

  live found = await Server.catalog.list(list_query(@search, @filter, @sort, @page, @page_size))

  live is_cataloger = await Server.account.is_cataloger()
  live table = data_table.table(
    @found.rows,
    listing => "{listing.id}",
    columns(),
    @query,
    default_sort: "number",
    server_total: @found.total,
    is_loading: @found.query != @query,
    on.query: (@search, @filter, @sort, @page, @page_size) = value.parts(),
  )

  <title>"Catalog"</title>
  <main class="flow">
    <header>
      <hgroup>
        <h1>"Catalog"</h1>
        <p>"Search by museum number, findspot or what's on the clay."</p>
      </hgroup>
      if @is_cataloger {
        <a class="button primary" href="/fragments/new">"Add a fragment"</a>
      }
    </header>
    <DataTable table={@table} label="Fragments" empty="No fragments have been cataloged yet.">
      view cell(listing, field) { <Cell listing={listing} field={field}/> }
    </DataTable>
  </main>
}

fn columns() -> List<data_table.Column> {
  periods = Period.all.map(it => FilterOption { value: it.name, label: it.title })
  genres = Genre.all.map(it => FilterOption { value: it.name, label: it.title })
  [
    column("number", "Number"),
    column("description", "Description", sortable: false, cell_class: "wrap"),
    column("period", "Period", options: periods),
    column("genre", "Genre", options: genres),
    column("findspot", "Findspot"),
    column("edges", "Free edges", sortable: false, numeric: true),
  ]
}

view Cell(listing: Listing, field: Str) {
  details = listing.details

  match field {
    "number" => <a class="row-link" href="/fragments/{listing.id}">{details.number}</a>
    "description" => <span class="excerpt" dir="auto">{details.description}</span>
    "period" => "{details.period.title}"
    "genre" => "{details.genre.title}"
    "findspot" => "{details.findspot}"
    else => "{listing.free_count} of {listing.edge_count}"
  }
}
