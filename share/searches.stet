// What a list may be asked for. Reading a query can take time that grows faster than its length,
// and each word is looked for in every row, so the server only takes short ones.
import extra/data_table { Query }

const max_search_length = 200

// Ticking every period and genre takes under half of this.
const max_choices_length = 1_000

pub type SearchText = Text where it.char_count() <= max_search_length

pub type ListQuery = Query
  where it.search.char_count() <= max_search_length
    and it.filter.char_count() <= max_choices_length
    and it.sort.char_count() <= max_choices_length

// A page passes what was typed or is in its address through these, which cut off any excess.
pub fn search_text(typed: Str) -> SearchText { typed.first_chars(max_search_length) }

pub fn list_query(search: Str, filter: Str, sort: Str, page: Int, page_size: Int) -> ListQuery {
  Query {
    search: search_text(search),
    filter: filter.first_chars(max_choices_length),
    sort: sort.first_chars(max_choices_length),
    page,
    page_size,
  }
}
