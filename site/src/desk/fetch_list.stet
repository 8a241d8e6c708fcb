// The fragments to bring from the store, group by group, and where each is kept.
import /share/fragments { FragmentId }
import /src/bench { Fetch }
import ../parts { FragileBadge }

// On a tray, `own_group` is the id of the group that it's for.
pub view FetchList(pieces: [Fetch], own_group: FragmentId? = none) {
  <section>
    <h2>"Pieces to fetch"</h2>
    for id, group in by_group(pieces) {
      <div class="fetch" class.joined={group.size > 1}>
        if group.size > 1 { <h3>"These {group.size} are joined"</h3> }
        <ul class="list">
          for piece in group { <FetchRow piece={piece} is_in_group={own_group == id}/> }
        </ul>
      </div>
    }
  </section>
}

fn by_group(pieces: [Fetch]) -> Map<FragmentId, List<Fetch>> {
  var groups = Map<FragmentId, List<Fetch>>()
  for piece in pieces { groups.get_or_insert(piece.group_id, []).push(piece) }
  groups
}

view FetchRow(piece: Fetch, is_in_group: Bool) {
  <li>
    <div>
      <a href="/fragments/{piece.id}">{piece.number}</a>
      <small dir="auto">
        if piece.shelf.is_blank() { "No place recorded" } else { "{piece.shelf}" }
      </small>
    </div>
    if piece.is_fragile { <FragileBadge/> }
    if is_in_group { <span class="badge">"In the group"</span> }
  </li>
}
