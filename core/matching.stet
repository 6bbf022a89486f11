// Finds the most copies that can be apart, where there's so little room that one copy's track may
// be the only one that another surface has.
import bitset { BitSet }
import ./copies { Copies }
import ./geometry { Place }

// Adds as many of `room` to `copies` as can be apart, up to `wanted`. The first `fixed` of the
// copies stay, and the others may move to other tracks of their surfaces.
pub fn widen(copies: Copies, fixed: Size, room: [Place], wanted: Int) -> Copies {
  var places = copy copies.all()
  for surface in Set.of(room.map(place => place.surface)) {
    if places.size >= wanted or copies.has_surface(surface) { continue }
    var barred = BitSet.of(places[..fixed].map(place => Size(place.track)))
    if make_way(surface, room, edit places, edit barred) is some(place) { places.push(place) }
  }

  var widened = Copies()
  for place in places { widened.add(place) }
  widened
}

// Returns a place on a surface and off the `barred` tracks, after moving any of `places` that's on
// its track. It bars each track that it tries.
fn make_way(surface: u8, room: [Place], edit places: [Place], edit barred: BitSet) -> Place? {
  // allow(may-not-terminate): each call bars the track of one more of `places`, which are few.
  for place in room {
    if place.surface != surface or not barred.add(place.track) { continue }
    holder = places.find_where(other => other.track == place.track) else return place
    moved = make_way(places[holder].surface, room, edit places, edit barred) else continue
    places[holder] = moved
    return place
  }

  none
}
