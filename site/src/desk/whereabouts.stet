// Where a piece is, and how often it has been out.
import /share/places { Location }

pub view Whereabouts(location: Location) {
  <span class="whereabouts">
    match location.bench {
      none => "In the store"
      some(owner) if owner.is_me => <b>"On your bench"</b>
      some(owner) => <b>"With " <bdi>{owner.name}</bdi></b>
    }
    " · {location.trips.with_noun("trip", "trips")}"
  </span>
}
