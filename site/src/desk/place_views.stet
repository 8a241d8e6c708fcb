// Where a piece is, how often it has been out, and its moves.
import locale
import /share/places { NamedPlace }
import /src/history { MoveLine }
import ../parts { PersonName }
import ./addresses

pub view PlaceAndTrips(place: NamedPlace) {
  <span class="place"><Keeper place={place}/>" · {trips(place)}"</span>
}

pub view Keeper(place: NamedPlace) {
  if place.bench is some(owner) {
    <a href={addresses.of_bench(owner.id)}>
      if owner.is_me { "On your bench" } else { "With " <PersonName name={owner.name}/> }
    </a>
  } else {
    "In the store"
  }
}

// For a piece that's out.
pub view Outing(place: NamedPlace) {
  left_at = place.left_at else return

  <span class="place">"Out since {locale.date_time(left_at)} · {trips(place)}"</span>
}

pub view MoveList(moves: [MoveLine]) {
  if not moves.is_empty() {
    <section>
      <h2>"Moves"</h2>
      <ul class="list moves">
        for i, move in moves key moves.size - i {
          <li>
            <div>
              <span>
                "From " <PlaceName owner={move.from}/> " to " <PlaceName owner={move.to}/>
              </span>
              <small>
                "By " <PersonName name={move.cataloger}/>", {locale.date_time(move.at)}"
              </small>
            </div>
          </li>
        }
      </ul>
    </section>
  }
}

view PlaceName(owner: Text?) {
  if owner is some(name) { <PersonName name={name}/>"’s bench" } else { "the store" }
}

fn trips(place: NamedPlace) -> Text { place.trips.with_noun("trip", "trips") }
