// Where a piece is, and how often it has been out.
import locale
import /share/places { Location }

pub view Whereabouts(location: Location) {
  <span class="whereabouts">
    match location.bench {
      none => "In the store"
      some(owner) => <a href={address_of_bench(owner.id)}>
        if owner.is_me { "On your bench" } else { "With " <bdi>{owner.name}</bdi> }
      </a>
    }
    " · {trips(location)}"
  </span>
}

// For a piece that's out.
pub view Outing(location: Location) {
  left_at = location.left_at else return

  <span class="whereabouts">"Out since {locale.date_time(left_at)} · {trips(location)}"</span>
}

fn trips(location: Location) -> Text { location.trips.with_noun("trip", "trips") }

pub fn address_of_bench(owner_id: Str) -> Href { "/desk/benches/{owner_id}" }
