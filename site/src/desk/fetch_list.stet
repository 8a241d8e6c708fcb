// The fragments to bring from the store, group by group, with where each is kept and who has it.
import /share/fragments { FragmentId }
import /share/places { Errand }
import /src/bench { Fetch }
import ../parts { FragileBadge }
import ./move_buttons { TakeOutButton, TakeOverButton, is_mine }
import ./whereabouts { Whereabouts }

// A tray's errand names it by its group's id.
pub view FetchList(pieces: [Fetch], errand: Errand) {
  <section>
    <div class="row">
      <h2>"Pieces to fetch"</h2>
      if not pieces.all(is_mine) {
        <span class="end"><TakeOutButton errand={errand} pieces={pieces}/></span>
      }
    </div>
    for id, group in by_group(pieces) {
      <FetchGroup pieces={group} is_own_group={errand == :tray(id)}>
        if group[0].location.bench?.is_me == false { <TakeOverButton group={group}/> }
      </FetchGroup>
    }
  </section>
}

fn by_group(pieces: [Fetch]) -> Map<FragmentId, List<Fetch>> {
  var groups = Map<FragmentId, List<Fetch>>()
  for piece in pieces { groups.get_or_insert(piece.group_id, []).push(piece) }
  groups
}

// One group's pieces. The children go below them.
pub view FetchGroup(pieces: [Fetch], children: view(), is_own_group: Bool = false) {
  <div class="fetch" class.joined={pieces.size > 1}>
    if pieces.size > 1 { <h3>"These {pieces.size} are joined"</h3> }
    <ul class="list">
      for piece in pieces { <FetchRow piece={piece} is_in_group={is_own_group}/> }
    </ul>
    children()
  </div>
}

view FetchRow(piece: Fetch, is_in_group: Bool) {
  <li>
    <div>
      <a href="/fragments/{piece.id}">{piece.number}</a>
      <small dir="auto">
        if piece.shelf.is_blank() { "No shelf recorded" } else { "{piece.shelf}" }
      </small>
      <Whereabouts location={piece.location}/>
    </div>
    if piece.is_fragile { <FragileBadge/> }
    if is_in_group { <span class="badge">"In the group"</span> }
  </li>
}
