// What the server saves. rules.stet has the rules that every change has to follow. Rows are held in
// memory, and each change is synced to a log on disk before the reply is sent.
part corrections, findings, invariants, places, requests, rules

import calls
import unicode
import server/backend { Staff, User }
import server/backend_uploads { SavedFile }
import server/members
import server/private_rows { Private }
import server/rules { no_caller }
import server/saved_state
import server/store
import ../share/fragments { BrokenEdge, BrokenEdges, Details, FragmentId, Remarks, Shelf }
import ../share/names { in_plain_text }
import ../share/pairs { Edge, Pair }
import ../share/results { LogKind, Status, Verdict, status_of }
import ../share/typing
import ./account
import ./roles { Role }
import ./test_codes

pub type UserName = Text
  where not it.is_blank() and it.char_count() <= 100, "Enter a name of up to 100 characters."

// The owner of whatever only catalogers may read. No account has this id.
pub const desk = "desk"

// Any code can compare two private rows, and so test a guess at one. So other modules can't even
// reach the shelf, or make a fragment to compare with this one, without a cataloger's `Staff`.
pub type Fragment {
  pub readonly details: Details,
  pub readonly edges: BrokenEdges,
  shelf: Private<Shelf>,
}

pub Fragment is store.Row

pub fn Fragment.new(_: Staff, details: Details, edges: BrokenEdges, shelf: Shelf) -> Fragment {
  Fragment { details, edges, shelf: Private(desk, shelf) }
}

pub fn Fragment.stored_shelf(self, _: Staff) -> read Private<Shelf> { @shelf }

pub fn Fragment.has_edge(self, label: Str) -> Bool { @edges.any(edge => edge.label == label) }

pub data FragmentIndexes { number: store.Index<Text> }

pub FragmentIndexes is store.Indexes<FragmentId, Fragment> {
  fn add_keys(edit self, _id: FragmentId, fragment: Fragment) {
    // A rule keeps new numbers apart. With a unique index, one old duplicate would stop the server.
    @number.add(number_key(fragment.details.number))
  }
}

// "IM 55357", "im55357" and "IM ٥٥٣٥٧" are one museum number.
pub fn number_key(number: Str) -> Text {
  var key = ""
  for char in unicode.name_key(typing.visible_words(number).join("")).chars {
    if unicode.digit_value(char) is some(digit) { key.add("{digit}") } else { key.push_char(char) }
  }

  key
}

pub data Photo { file: SavedFile, added_at: Moment }

pub type State {
  // By user id. Show these to others, and not email addresses.
  pub names: store.Table<Text, UserName> = store.Table(),
  pub fragments: store.Table<FragmentId, Fragment, store.InMemory, FragmentIndexes> = store.Table(),
  // See corrections.stet. It's by fragment and label, and an edge that never shifted has no row.
  edge_revisions: store.Table<(FragmentId, Text), Int> = store.Table(),
  pub photos: store.Table<FragmentId, Photo> = store.Table(),
  // See requests.stet.
  tests: store.Table<Pair, Test, store.InMemory, TestIndexes> = store.Table(),
  pub findings: store.Table<Pair, Finding, store.InMemory, FindingIndexes> = store.Table(),
  pub log: store.Table<Text, LogEntry, store.InMemory, LogIndexes> = store.Table(),  // oldest first
  // See places.stet. A piece that has never moved has no row, and its moves are numbered from 0.
  places: store.Table<FragmentId, Place, store.InMemory, PlaceIndexes> = store.Table(),
  moves: store.Table<(FragmentId, Int), Move> = store.Table(),
  // See test_codes.stet. The first start chooses it.
  code_key: List<u8> = [],
}

pub State is store.Tables

// Whether the catalog has this edge.
pub spec fn State.lists(self, edge: Edge) -> Bool {
  @fragments.row(edge.fragment) is some(saved)
    and any broken in saved.edges { broken.label == edge.label }
}

fn State.has_edge(self, edge: Edge) -> Bool {
  // The rules and the code both call this, so only this claim would notice a mistake in it.
  claim result == @lists(edge)

  @fragments.get(edge.fragment) is some(fragment) and fragment.has_edge(edge.label)
}

pub fn State.has_edges(self, pair: Pair) -> Bool {
  @has_edge(pair.first) and @has_edge(pair.second)
}

pub fn State.test_code(self, _: Staff, pair: Pair) -> Text { test_codes.code_of(@code_key, pair) }

pub fn State.pair_with_code(self, _: Staff, code: Str) -> Pair? {
  test_codes.pair_for(@code_key, code)
}

pub const database = saved_state.Database<State>.new()

pub fn choose_code_key() {
  database.change(no_caller(), (db, _) => {
    if db.code_key.is_empty() { db.code_key = Random.bytes(32) }
  })
}

// Users sign in with an email address that they've shown is theirs. Their session is in a cookie.
pub const store_options: saved_state.Options = saved_state.Options {
  members: members.Options {
    token_transport: :cookie,
    names: :confirmed_emails,
    // So that an admin who leaves can be removed by another.
    top_role: Role.admin.rank(),
  },
}
