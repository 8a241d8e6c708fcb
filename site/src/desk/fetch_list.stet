// The fragments to bring from the store, group by group, with where each is kept and who has it.
import /share/fragments { FragmentId }
import /share/places { Errand }
import /src/fetching { Fetch }
import ../parts { FragileBadge }
import ./addresses
import ./move_buttons { TakeOutButton, TakeOverButton, is_mine }
import ./place_views { Outing, PlaceAndTrips }

// A tray's errand names it by its group's id.
pub view FetchList(pieces: [Fetch], errand: Errand) {
  <section>
    <div class="row">
      <h2>"Pieces to fetch"</h2>
      <span class="end screen-only">
        if pieces.all(is_mine) and pieces.first()?.place.bench is some(me) {
          <a class="button" href={addresses.of_bench(me.id)}>"Go to your bench"</a>
        } else {
          <TakeOutButton errand={errand} pieces={pieces}/>
        }
      </span>
    </div>
    for id, group in by_group(pieces) {
      <FetchGroup pieces={group} is_own_group={errand == :tray(id)}>
        if group[0].place.bench?.is_me == false { <TakeOverButton group={group}/> }
      </FetchGroup>
    }
  </section>
}

pub fn by_group(pieces: [Fetch]) -> Map<FragmentId, List<Fetch>> {
  var groups = Map<FragmentId, List<Fetch>>()
  for piece in pieces { groups.get_or_insert(piece.group_id, []).push(piece) }
  groups
}

// One group's pieces. The children go below them. A bench's own page needn't say who has them.
pub view FetchGroup(
  pieces: [Fetch],
  children: view(),
  is_own_group: Bool = false,
  is_on_bench: Bool = false,
) {
  <div class="fetch" class.joined={pieces.size > 1}>
    if pieces.size > 1 { <h3>"These {pieces.size} are joined"</h3> }
    <ul class="list">
      for piece in pieces {
        <FetchRow piece={piece} is_in_group={is_own_group} is_on_bench={is_on_bench}/>
      }
    </ul>
    children()
  </div>
}

view FetchRow(piece: Fetch, is_in_group: Bool, is_on_bench: Bool) {
  <li>
    <div>
      <a href="/fragments/{piece.id}">{piece.number}</a>
      <small dir="auto">
        if piece.shelf.is_blank() { "No shelf recorded" } else { "{piece.shelf}" }
      </small>
      if is_on_bench {
        <Outing place={piece.place}/>
      } else {
        <PlaceAndTrips place={piece.place}/>
      }
    </div>
    if piece.is_fragile { <FragileBadge/> }
    if is_in_group { <span class="badge">"In the group"</span> }
  </li>
}
