// The search of one of the desk's lists. It may name both fragments of a test, so it stays out of
// the address, which a browser's history keeps for the next person.
import storage

// The address only says whether there is a search. The screen passes that as `is_searching`, and
// changes it on `on.set`. The tab keeps the text for Back or a reload, until a sign-out erases it.
pub helper private_search(list_name: Str, is_searching: Bool, on.set: Bool) {
  live kept = storage.slot("{list_name} search", Text(""), area: :session)
  pub live text: Text = if is_searching { @kept.value } else { "" }

  pub fn set(typed: Text) {
    @kept.set(typed)
    on.set(not typed.is_empty())
  }
}
