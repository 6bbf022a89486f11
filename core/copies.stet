// Where the copies of one block, or of one sector of data, are. Every list of copies in the package
// has this type, so its claim covers those that are planned, written or read back.
import ./geometry { Place, max_surfaces }

const nowhere = Place { surface: 0, track: 0, slot: 0 }

pub type CopyCount = Int where 0 <= it <= max_surfaces

pub type Copies {
  pub readonly size: CopyCount = 0,
  places: [Place; max_surfaces] = [nowhere; max_surfaces],
}
  // Two copies never share a surface or a track.
  claim every i in 0..@size {
    every j in 0..i {
      @places[i].surface != @places[j].surface and @places[i].track != @places[j].track
    }
  }

pub fn Copies.new() -> Copies { Copies {} }

pub fn Copies.of(place: Place) -> Copies {
  var copies = Copies()
  copies.add(place)
  copies
}

pub fn Copies.all(self) -> [Place] { @places[..@size] }

pub fn Copies.is_empty(self) -> Bool { @size == 0 }

// The copies that count against the allowance, which is all but the first.
pub fn Copies.extras(self) -> Size { max(@size - 1, 0) }

pub fn Copies.has_surface(self, surface: Int) -> Bool { @all().any(p => p.surface == surface) }

pub fn Copies.has_track(self, track: Int) -> Bool { @all().any(p => p.track == track) }

pub fn Copies.is_apart(self, place: Place) -> Bool {
  not @has_surface(place.surface) and not @has_track(place.track)
}

// These start with all of `kept`, and add no more than make `wanted`. There's at least one.
pub spec fn Copies.is_grown_from(self, kept: Copies, wanted: Int) -> Bool {
  kept.all().is_prefix_of(@all()) and 1 <= @size <= max(max(kept.size, wanted), 1)
}

// Adds a place, unless it shares a surface or a track with one that's there.
pub fn Copies.try_add(edit self, place: Place) -> Bool {
  claim result
    == (old @size < max_surfaces
      and (old self).all().all(p => p.surface != place.surface and p.track != place.track))
  claim @all() == if result { (old self).all() + [place] } else { (old self).all() }

  if @size == max_surfaces or not @is_apart(place) { return false }

  @places[@size] = place
  @size += 1
  true
}

// Adds a place that the caller chose to be apart from the others.
pub fn Copies.add(edit self, place: Place) {
  if not @try_add(place) { panic("a copy was placed beside another") }
}

// Returns the first `count` copies.
pub fn Copies.first(self, count: CopyCount) -> Copies {
  require count <= @size

  Copies { size: count, places: @places }
}

// Returns the copies that aren't among `others`.
pub fn Copies.without(self, others: [Place]) -> Copies {
  claim result.all() == @all().filter(place => not others.has(place))

  var rest = Copies()
  for place in @all() {
    if not others.has(place) { rest.add(place) }
  }

  rest
}

// Returns the same copies, but with one of them at a place that's apart from the others.
pub fn Copies.moved(self, from: Place, to: Place) -> Copies {
  claim result.size == @size

  var moved = Copies()
  for place in @all() {
    moved.add(if place == from { to } else { place })
  }

  moved
}

// Returns the track that's farthest from every copy, counting the disk's two edges as neighbors, so
// that a scratch over a band of tracks reaches as few copies as it can.
pub fn Copies.farthest_track(self, tracks: Int) -> Int {
  var widest = 0, middle = 0
  for from in @all() {
    var gap = tracks
    for to in @all() {
      distance = Int(to.track) - Int(from.track)
      gap = min(gap, if distance > 0 { distance } else { distance + tracks })
    }

    if gap > widest { (widest, middle) = (gap, from.track + gap / 2) }
  }

  if middle < tracks { middle } else { middle - tracks }
}
