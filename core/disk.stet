// A simulated disk, which can be scratched and can lose its power.
//
// Damage is permanent, and a sector that can be read can also be written. Writes reach the disk in
// the order that they're made.
import bitset { BitSet }
import cursor
import ./geometry { Geometry, Place, SlotCount, SurfaceCount, TrackCount, sector_size }

const blank_sector = [u8(0); sector_size]
const image_magic = "worndisk 1"

pub type Damage =
  // The sector reads back as noise, with no error, until it's written again.
  | garbled_sector(Place)
  // In the rest, the sectors can never be read again.
  | dead_sector(Place)
  | scratch(Scratch)
  | dead_surface(Int)
  | dead_track(Int)

// A scratch across one surface, which destroys `first_track` to `last_track`, inclusive.
pub data Scratch { surface: Int, first_track: Int, last_track: Int }

pub data PowerCut {}

pub data NotAnImage {}

NotAnImage is Shown {
  fn text(self) -> Text { "those bytes aren't a whole disk image" }
}

type Power = on | failing_after(Size) | off

// A track takes no memory until it's first written.
type Track { bytes: List<u8> = [], dead_slots: BitSet = BitSet() }

pub type Disk { pub readonly geometry: Geometry, tracks: List<Track>, power: Power = :on }
  claim @tracks.size == @geometry.surfaces * @geometry.tracks
  claim every track in @tracks {
    track.bytes.is_empty() or track.bytes.size == @geometry.slots * sector_size
  }

// Makes a healthy disk that's full of zeros.
pub fn Disk.new(geometry: Geometry) -> Disk {
  Disk { geometry, tracks: List.filled(geometry.surfaces * geometry.tracks, Track {}) }
}

// Returns a sector's bytes, or none if it's dead.
pub fn Disk.read(self, place: Place) -> [u8]? {
  require @geometry.has(place)
  claim never panics
  claim if result is some(bytes) { bytes.size == sector_size }

  track = @tracks[@track_index(place.surface, place.track)]
  if track.dead_slots.has(place.slot) { return none }
  if track.bytes.is_empty() { return blank_sector[..] }
  start = Int(place.slot) * sector_size
  track.bytes[start..start + sector_size]
}

// What a read would give. There's nothing at a place that's off the disk.
pub spec fn Disk.sector(self, place: Place) -> [u8]? {
  if @geometry.has(place) { @read(place) } else { none }
}

// The power is on, and no cut is coming.
pub spec fn Disk.has_steady_power(self) -> Bool { @power is :on }

// Writes a whole sector. The write that a power cut interrupts leaves its sector garbled.
pub fn Disk.write(edit self, place: Place, bytes: [u8]) fails PowerCut {
  require @geometry.has(place), bytes.size == sector_size
  claim @geometry == old @geometry
  claim if (old self).has_steady_power() { succeeds and @has_steady_power() }

  // A working sector reads back what was written, and no other changes, even in a power cut.
  claim (@sector(place) is none) == ((old self).sector(place) is none)
  claim if succeeds and @sector(place) is some(stored) { stored == bytes }
  claim every other: Place { other == place or @sector(other) == (old self).sector(other) }

  match @power {
    :on => {}
    :off => fail PowerCut {}
    :failing_after(writes) if writes > 0 => @power = :failing_after(writes - 1)
    :failing_after(_) => {
      @power = :off
      @damage(:garbled_sector(place))
      fail PowerCut {}
    }
  }

  @put(place, bytes)
}

pub fn Disk.erase(edit self, place: Place) fails PowerCut { @write(place, blank_sector) }

// Damages a part of the disk, which has to exist.
pub fn Disk.damage(edit self, damage: Damage) {
  match damage {
    :garbled_sector(place) => @put(place, noise(place))
    :dead_sector(place) => @destroy_sector(place)
    :scratch(scratch) => {
      for track in scratch.first_track..=scratch.last_track {
        @destroy_track(scratch.surface, track)
      }
    }
    :dead_surface(surface) => for track in 0..@geometry.tracks { @destroy_track(surface, track) }
    :dead_track(track) => for surface in 0..@geometry.surfaces { @destroy_track(surface, track) }
  }
}

// Lets this many more sectors be written, and cuts the power during the next one.
pub fn Disk.cut_power_after(edit self, writes: Size) {
  if @has_power() { @power = :failing_after(writes) }
}

pub fn Disk.restore_power(edit self) { @power = :on }

pub fn Disk.has_power(self) -> Bool { @power is not :off }

// Returns the disk as bytes, damage and all, so that it can be kept in a file.
//
//   image:  magic, surfaces (1), tracks (4), slots (1), each surface's track 0, then track 1, ...
//   track:  number of dead slots (1), those slots (1 each), whether it's written (1), its sectors if so
pub fn Disk.to_image(self) -> List<u8> {
  var image = copy image_magic.bytes
  image.push(u8(@geometry.surfaces))
  image.put_le32(u32(@geometry.tracks))
  image.push(u8(@geometry.slots))
  for track in @tracks {
    image.push(u8(track.dead_slots.count()))
    for slot in track.dead_slots.iter() { image.push(u8(slot)) }
    image.push(if track.bytes.is_empty() { 0 } else { 1 })
    image.extend(track.bytes)
  }

  image
}

pub fn Disk.from_image(image: [u8]) -> Disk fails NotAnImage {
  var input = cursor.new(image.strip_prefix(image_magic) else fail NotAnImage {})
  disk = read_image(edit input) catch cursor.Error(_) { fail NotAnImage {} }
  if not input.is_at_end() { fail NotAnImage {} }
  disk
}

fn read_image(edit input: cursor.Cursor) -> Disk {
  geometry = Geometry {
    surfaces: SurfaceCount.of(input.u8()) else fail NotAnImage {},
    tracks: TrackCount.of(input.le32()) else fail NotAnImage {},
    slots: SlotCount.of(input.u8()) else fail NotAnImage {},
  }

  var tracks = List<Track>()
  for _ in 0..geometry.surfaces * geometry.tracks {
    var track = Track {}
    dead_count = input.u8()
    for slot in input.bytes(dead_count) {
      if slot >= geometry.slots { fail NotAnImage {} }
      track.dead_slots.add(slot)
    }

    if input.u8() != 0 {
      track.bytes.extend(input.bytes(geometry.slots * sector_size))
    }

    tracks.push(track)
  }

  Disk { geometry, tracks }
}

fn Disk.track_index(self, surface: Int, track: Int) -> Int { track * @geometry.surfaces + surface }

fn Disk.put(edit self, place: Place, bytes: [u8]) {
  require @geometry.has(place)
  claim @geometry == old @geometry and @power == old @power
  claim (@sector(place) is none) == ((old self).sector(place) is none)
  claim if @sector(place) is some(stored) { stored == bytes }
  claim every other: Place { other == place or @sector(other) == (old self).sector(other) }

  track_size = @geometry.slots * sector_size
  edit track = @tracks[@track_index(place.surface, place.track)]
  track.bytes.grow_to(track_size, 0)
  start = Int(place.slot) * sector_size
  track.bytes[start..start + sector_size].copy_from(bytes)
}

fn Disk.destroy_sector(edit self, place: Place) {
  require @geometry.has(place)

  @tracks[@track_index(place.surface, place.track)].dead_slots.add(place.slot)
}

fn Disk.destroy_track(edit self, surface: Int, track: Int) {
  require 0 <= surface < @geometry.surfaces, 0 <= track < @geometry.tracks

  slots = @geometry.slots
  _ = @tracks[@track_index(surface, track)].dead_slots.add_range(0, slots)
}

fn noise(place: Place) -> List<u8> {
  var bytes = List<u8>(), state = u64(place.bits())
  for _ in 0..sector_size / 8 {
    state = state *% 6364136223846793005 +% 1442695040888963407
    bytes.put_le64(state)
  }

  bytes
}
