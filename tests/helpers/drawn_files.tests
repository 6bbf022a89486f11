// Draws calls on guarded files, on small disks that wear and fill, and keeps a plain Map of what
// the files should be.
import random
import wornfs { Disk, Geometry, Place, Scratch, Volume }
import ./calls { Call, try_call }
import ./volumes { contents_of, long_name, stored_on }

pub data File { contents: List<u8>, is_guarded: Bool = false }

pub type Files = Map<Text, File>

pub const drawn_folders: List<Text> = ["", "/a", "/a/b", "/c"]

pub fn drawn_volume(edit rng: random.Rng) -> Volume {
  geometry = Geometry { surfaces: 2 + rng.below(3), tracks: 16 + rng.below(8), slots: 12 }
  var volume = Volume.format(Disk(geometry), rng.below(geometry.sectors() / 5))
  for folder in drawn_folders[1..] { volume.make_folder(folder) }
  volume
}

pub fn any_call(edit rng: random.Rng, files: Files) -> Call {
  fresh = "{drawn_folders[rng.below(drawn_folders.size)]}/{long_name(rng.below(999))}"
  contents = contents_of(rng.below([2000, 2000, 20_000, 140_000][rng.below(4)]), rng.below(999))
  if files.is_empty() { return :write(fresh, contents) }

  path = files.keys()[rng.below(files.size)]
  match rng.below(16) {
    0..=2 => :write(fresh, contents)
    3..=4 => :write(path, contents)
    5..=8 => :guard(path)
    9 => :unguard(path)
    10 if not files.has(fresh) => :move(path, fresh)
    11 => :remove(path)
    12 => :read(path)
    13 => :scrub
    else => :rebalance
  }
}

pub fn files_after(take files: Files, call: Call) -> Files {
  match call {
    :write(path, contents) => files[path] = File {
      contents,
      is_guarded: files.get(path)?.is_guarded else false,
    }
    :guard(path) => files[path].is_guarded = true
    :unguard(path) => files[path].is_guarded = false
    :move(from, to) => files[to] = files.swap_remove(from) else panic("it's a key")
    :remove(path) => _ = files.swap_remove(path)
    :make_folder(_) | :read(_) | :rebalance | :scrub => {}
  }

  files
}

// Reads every file from a copy of the volume, so that the original isn't repaired.
pub fn files_on(original: Volume) -> Files {
  var volume = copy original, files = Files()
  for folder in drawn_folders {
    for entry in volume.list(folder) {
      if entry.is_folder { continue }
      path = "{folder}/{entry.name}"
      files[path] = File { contents: volume.read(path), is_guarded: entry.is_guarded }
    }
  }

  files
}

// No block may be lost.
pub fn expect_rules_kept(volume: Volume, files: Files) {
  items = stored_on(volume.disk())
  expect items.sum(item => item.places.size - 1) == volume.extra_copies()
  expect volume.extra_copies() <= volume.allowance()
  expect Set.of(items.flat_map(item => copy item.places)).size
    == items.sum(item => item.places.size)
  for item in items {
    expect Set.of(item.places.map(place => place.surface)).size == item.places.size
    expect Set.of(item.places.map(place => place.track)).size == item.places.size
    if item.is_data {
      expect item.places.size <= if files[item.path].is_guarded { 2 } else { 1 }
    }
  }
}

// Damages one copy of something that has another good one.
pub fn wear(edit volume: Volume, edit rng: random.Rng) {
  copied = stored_on(volume.disk()).filter(item => item.good.size > 1)
  good = (rng.choice(copied) else return).good
  place = good[rng.below(good.size)]
  volume.damage(if rng.below(2) == 0 { :dead_sector(place) } else { :garbled_sector(place) })
}

// Returns a volume whose files have come and gone, and then been damaged in any way.
pub fn battered(edit rng: random.Rng, edit files: Files) -> Volume {
  var volume = drawn_volume(edit rng)
  for _ in 0..25 {
    call = any_call(edit rng, files)
    if try_call(edit volume, call) is none { files = files_after(files, call) }
  }

  volume.rebalance()
  for _ in 0..rng.below(6) { wear(edit volume, edit rng) }
  Geometry { surfaces, tracks, slots } = volume.disk().geometry
  anchors = volume.blocks()[0].places
  for _ in 0..rng.below(3) {
    (surface, first_track) = (rng.below(surfaces), rng.below(tracks))
    last_track = first_track + rng.below(tracks - first_track)

    // The anchor's first copy is spared, so that there's still a volume.
    if surface != anchors[0].surface {
      volume.damage(:scratch(Scratch { surface, first_track, last_track }))
    } else {
      volume.damage(:garbled_sector(Place(surface, first_track, 2 + rng.below(slots - 2))))
    }
  }

  volume
}

// Returns each sector of a file that can be read, by its offset.
pub fn readable(original: Volume, path: Str, bytes: Size) -> Map<Int, List<u8>> {
  var volume = copy original, sectors = Map<Int, List<u8>>()
  for offset in 0..bytes by 1024 {
    sectors[offset] = volume.read_part(path, offset, 1024) catch :lost | :damaged_data { continue }
  }

  sectors
}
