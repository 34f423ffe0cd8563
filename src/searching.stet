// How the staff's tables are searched. Query's own methods take seconds if there are many words.
import text_search
import extra/data_table { Query }

// Keeps the rows whose text has every word of the search, whatever their capitals and accents.
pub fn keep_matching<T>(edit rows: List<T>, query: Query, text_of: fn(T) -> Text) {
  wanted = search_words(query)
  if wanted.is_empty() { return }
  rows.retain(row => {
    searched = text_search.fold(text_of(row))
    wanted.all(word => searched.contains(word))
  })
}

fn search_words(query: Query) -> Set<Text> {
  Set.of(text_search.fold(query.search).words().list().map(word => Text(word)))
}
