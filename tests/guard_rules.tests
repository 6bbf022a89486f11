// Draws calls on guarded files, on small disks that wear and fill, and judges the disk after each.
import random
import wornfs { Damage, Disk, Geometry, Place, Problem, Scratch, Volume }
import ./helpers/calls { Call, make_call, try_call }
import ./helpers/power { cancel_power_cut, cut_at_each_write }
import ./helpers/volumes {
  Stored, contents_of, expect_balanced, long_name, remount, remounted, stored_on,
}

data File { contents: List<u8>, is_guarded: Bool = false }

type Files = Map<Text, File>

const folders: List<Text> = ["", "/a", "/a/b", "/c"]

fn drawn_volume(edit rng: random.Rng) -> Volume {
  geometry = Geometry { surfaces: 2 + rng.below(3), tracks: 16 + rng.below(8), slots: 12 }
  var volume = Volume.format(Disk(geometry), rng.below(geometry.sectors() / 5))
  for folder in folders[1..] { volume.make_folder(folder) }
  volume
}

fn any_call(edit rng: random.Rng, files: Files) -> Call {
  fresh = "{folders[rng.below(folders.size)]}/{long_name(rng.below(999))}"
  contents = contents_of(rng.below([2000, 2000, 20_000, 140_000][rng.below(4)]), rng.below(999))
  if files.is_empty() { return :write(fresh, contents) }

  path = files.keys()[rng.below(files.size)]
  match rng.below(16) {
    0..=2 => :write(fresh, contents)
    3..=4 => :write(path, contents)
    5..=8 => :guard(path)
    9 => :unguard(path)
    10 if not files.has(fresh) => :move(path, fresh)
    11 => :remove(path)
    12 => :read(path)
    13 => :scrub
    else => :rebalance
  }
}

fn files_after(take files: Files, call: Call) -> Files {
  match call {
    :write(path, contents) => files[path] = File {
      contents,
      is_guarded: files.get(path)?.is_guarded else false,
    }
    :guard(path) => files[path].is_guarded = true
    :unguard(path) => files[path].is_guarded = false
    :move(from, to) => files[to] = files.swap_remove(from) else panic("it's a key")
    :remove(path) => _ = files.swap_remove(path)
    :make_folder(_) | :read(_) | :rebalance | :scrub => {}
  }

  files
}

// Reads every file from a copy of the volume, so that the original isn't repaired.
fn files_on(original: Volume) -> Files {
  var volume = copy original, files = Files()
  for folder in folders {
    for entry in volume.list(folder) {
      if entry.is_folder { continue }
      path = "{folder}/{entry.name}"
      files[path] = File { contents: volume.read(path), is_guarded: entry.is_guarded }
    }
  }

  files
}

// No block may be lost.
fn expect_rules_kept(volume: Volume, files: Files) {
  items = stored_on(volume.disk())
  expect items.sum(item => item.places.size - 1) == volume.extra_copies()
  expect volume.extra_copies() <= volume.allowance()
  expect Set.of(items.flat_map(item => copy item.places)).size
    == items.sum(item => item.places.size)
  for item in items {
    expect Set.of(item.places.map(place => place.surface)).size == item.places.size
    expect Set.of(item.places.map(place => place.track)).size == item.places.size
    if item.is_data {
      expect item.places.size <= if files[item.path].is_guarded { 2 } else { 1 }
    }
  }
}

// Damages one copy of something that has another good one.
fn wear(edit volume: Volume, edit rng: random.Rng) {
  spare = stored_on(volume.disk()).filter(item => item.good.size > 1)
  good = (rng.choice(spare) else return).good
  place = good[rng.below(good.size)]
  volume.damage(if rng.below(2) == 0 { :dead_sector(place) } else { :garbled_sector(place) })
}

test "guarded files agree with a Map, through wear, power cuts and a full disk" (seed: u32) {
  set_time_limit(120s)
  var rng = random.new(seed), files = Files()
  var volume = drawn_volume(edit rng)
  for step in 0..50 {
    if rng.below(3) == 0 { wear(edit volume, edit rng) }
    if rng.below(8) == 0 { volume.cut_power_after(rng.below(20)) }

    call = any_call(edit rng, files)
    after = files_after(files, call)
    problem = try_call(edit volume, call)
    cancel_power_cut(edit volume)
    match problem {
      none => files = after
      some(:power_cut) => {
        remount(edit volume)
        if files_on(volume) == after { files = after }
      }
      some(:full) => expect call is :write(_, _) | :guard(_) | :move(_, _)
      some(_) => expect false
    }

    expect_rules_kept(volume, files)
    if problem is none and call is :rebalance { expect_balanced(volume.blocks()) }
    if problem is not none or step % 10 == 9 { expect files_on(volume) == files }
  }
}

// Returns a volume whose files have come and gone, and then been damaged in any way.
fn battered(edit rng: random.Rng, edit files: Files) -> Volume {
  var volume = drawn_volume(edit rng)
  for _ in 0..25 {
    call = any_call(edit rng, files)
    if try_call(edit volume, call) is none { files = files_after(files, call) }
  }

  volume.rebalance()
  for _ in 0..rng.below(6) { wear(edit volume, edit rng) }
  Geometry { surfaces, tracks, slots } = volume.disk().geometry
  anchors = volume.blocks()[0].places
  for _ in 0..rng.below(3) {
    (surface, first_track) = (rng.below(surfaces), rng.below(tracks))
    last_track = first_track + rng.below(tracks - first_track)

    // The anchor's first copy is spared, so that there's still a volume.
    if surface != anchors[0].surface {
      volume.damage(:scratch(Scratch { surface, first_track, last_track }))
    } else {
      volume.damage(:garbled_sector(Place(surface, first_track, 2 + rng.below(slots - 2))))
    }
  }

  volume
}

fn is_weak(items: [Stored], at: Int) -> Bool {
  items[at].good.size < 2 or (at > 0 and is_weak(items, items[at].parent))
}

test "exactly the weak files are exposed, and the others survive any surface or track" (seed: u32) {
  set_time_limit(120s)
  var rng = random.new(seed), files = Files()
  var volume = battered(edit rng, edit files)
  exposed = volume.exposed()

  items = stored_on(volume.disk())
  named =
    files.keys().filter(path => files[path].is_guarded and items.any(item => item.path == path))
  weak = Set.of(
    List.filled_by(items.size, n => n).filter(n => is_weak(items, n)).map(n => items[n].path)
  )
  expect exposed == named.filter(path => weak.has(path)).sorted()

  safe = named.filter(path => not exposed.has(path))
  if safe.is_empty() { return }
  geometry = volume.disk().geometry
  for damage in List.filled_by(geometry.surfaces, n => Damage.dead_surface(n))
      + List.filled_by(geometry.tracks, n => Damage.dead_track(n)) {
    var trial = copy volume
    trial.damage(damage)
    if rng.below(2) == 0 { remount(edit trial) }
    for path in safe { expect trial.read(path) == files[path].contents }
  }
}

// Returns each sector of a file that can be read, by its offset.
fn readable(original: Volume, path: Str, bytes: Size) -> Map<Int, List<u8>> {
  var volume = copy original, sectors = Map<Int, List<u8>>()
  for offset in 0..bytes by 1024 {
    sectors[offset] = volume.read_part(path, offset, 1024) catch :lost | :damaged_data { continue }
  }

  sectors
}

test "however a volume is damaged, giving or taking second copies loses no byte" (seed: u32) {
  set_time_limit(120s)
  var rng = random.new(seed), files = Files()
  var volume = battered(edit rng, edit files)
  before = files.map((path, file) => readable(volume, path, file.contents.size))
  for path in files.keys() {
    call: Call = [Call.guard(path), :unguard(path), :rebalance][rng.below(3)]
    expect try_call(edit volume, call) is none | some(:lost) | some(:full)
  }

  expect files.map((path, file) => readable(volume, path, file.contents.size)) == before
}

test "however a volume is damaged, a new allowance loses no byte, even in a power cut" (seed: u32) {
  set_time_limit(120s)
  var rng = random.new(seed), files = Files()
  start = battered(edit rng, edit files)
  (was, wanted) = (start.allowance(), start.extra_copies() + rng.below(20))
  before = files.map((path, file) => readable(start, path, file.contents.size))
  cuts = cut_at_each_write(start, (edit trial) => trial.set_allowance(wanted) catch :full {})
  var done = copy start, expected = wanted
  done.set_allowance(wanted) catch :full { expected = was }
  expect expected == wanted or wanted > was

  for cut in cuts + [done] {
    is_cut = not cut.disk().has_power()
    expect stored_on(cut.disk())[1..] == stored_on(start.disk())[1..]

    var volume = remounted(cut)
    expect files.map((path, file) => readable(volume, path, file.contents.size)) == before
    expect volume.allowance() == expected or (is_cut and volume.allowance() == was)
  }
}

test "the rules hold as the allowance goes up and down between other calls" (seed: u32) {
  set_time_limit(120s)
  var rng = random.new(seed), files = Files()
  var volume = drawn_volume(edit rng), allowance = volume.allowance()
  for _ in 0..30 {
    if rng.below(3) == 0 { wear(edit volume, edit rng) }
    if rng.below(8) == 0 { remount(edit volume) }
    expect volume.allowance() == allowance

    (spent, most) = (volume.extra_copies(), allowance + volume.free_sectors() / 2)
    wanted = [spent, most, rng.below(most + 9)][rng.below(3)]
    {
      volume.set_allowance(wanted)
      expect wanted >= spent and wanted <= most
      allowance = wanted
    } catch problem {
      expect problem == if wanted < spent { Problem.allowance_in_use } else { :full }
      expect wanted < spent or wanted > allowance + volume.free_sectors() / 2
    }

    call = any_call(edit rng, files)
    match try_call(edit volume, call) {
      none => files = files_after(files, call)
      some(problem) => expect problem is :full and call is :write(_, _) | :guard(_) | :move(_, _)
    }

    expect_rules_kept(volume, files)
  }

  expect files_on(volume) == files
}

test "a power cut at any write leaves the old files, marks and copies or the new" {
  call: Call = each(
    Call.guard("/c/plain"),
    :unguard("/a/kept"),
    :write("/a/kept", contents_of(4000, seed: 1)),
    :read("/a/kept"),
    :scrub,
    :rebalance,
  )

  var start = Volume.format(Disk(Geometry { surfaces: 3, tracks: 16, slots: 8 }), 20)
  for folder in folders[1..] { start.make_folder(folder) }
  for path in ["/a/kept", "/c/plain"] { start.write(path, contents_of(3000, seed: path.size)) }
  start.guard("/a/kept")
  sectors = stored_on(start.disk()).filter(item => item.is_data and item.path == "/a/kept")
  start.damage(:dead_sector(sectors[0].places[0]))
  start.damage(:garbled_sector(sectors[1].places[0]))

  var done = copy start
  expect try_call(edit done, call) is none
  outcomes = [start, done].map(volume => (files_on(volume), volume.extra_copies()))
  for cut in cut_at_each_write(start, (edit trial) => make_call(edit trial, call)) {
    var volume = remounted(cut)
    expect outcomes.has((files_on(volume), volume.extra_copies()))
  }
}

test "a full volume can unguard, remove and rebalance, and its folders keep their copies" (
  seed: u32,
) {
  set_time_limit(120s)
  var rng = random.new(seed), paths = List<Text>()
  var volume = drawn_volume(edit rng)
  for most in [200_000, 10_000, 1000, 1] {
    loop {
      path = "{folders[rng.below(folders.size)]}/{paths.size}"
      volume.write(path, contents_of(rng.below(most))) catch :full { break }
      paths.push(path)
      if rng.below(4) > 0 {
        volume.guard(path) catch :full {}
      }
    }
  }

  expect volume.free_sectors() < 5
  volume.rebalance()
  top_copies = stored_on(volume.disk())[1].places.size
  expect top_copies >= min(volume.allowance(), 2)
  for _ in 0..6 {
    var trial = copy volume
    path = paths[rng.below(paths.size) / (1 + rng.below(9))]
    if rng.below(3) > 0 { trial.unguard(path) } else { trial.remove(path) }
    expect stored_on(trial.disk())[1].places.size == top_copies
    trial.rebalance()
  }
}

test "a volume that a raise has filled can unguard, remove and rebalance, after damage" (
  seed: u32,
) {
  set_time_limit(120s)
  var rng = random.new(seed), files = Files()
  var volume = battered(edit rng, edit files)
  if rng.below(2) == 0 { remount(edit volume) }

  // A refusal finds the dead sectors, so the second try asks for just what there is.
  for _ in 0..2 {
    volume.set_allowance(volume.allowance() + volume.free_sectors() / 2) catch :full {}
  }

  expect volume.free_sectors() < 2
  if rng.below(2) == 0 { _ = volume.scrub() }
  for path in files.keys() {
    var trial = copy volume
    expect try_call(edit trial, [Call.unguard(path), :remove(path)][rng.below(2)]) is none
      | some(:lost)
  }

  volume.rebalance()
  expect_balanced(volume.blocks())
}
