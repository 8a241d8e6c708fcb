// How every list is searched, so that what finds a fragment in one finds it in the others.
import text_search
import ../share/searches { ListQuery }
import ./state { number_key }

data Word { text: Text, as_number: Text }

pub type Search { words: List<Word> }

pub fn Search.new(query: ListQuery) -> Search {
  Search { words: query.search_words().map(text => Word { text, as_number: number_key(text) }) }
}

pub fn Search.is_empty(self) -> Bool { @words.is_empty() }

// Whether each word is in one of a row's museum numbers, or in its other text.
pub fn Search.finds(self, numbers: [Str], text: Str) -> Bool {
  if @is_empty() { return true }
  keys = numbers.map(number => number_key(number)).join(" ")
  @words.all(word => {
    text_search.contains(keys, word.as_number) or text_search.contains(text, word.text)
  })
}
