// Runs calls on a volume and on a Map of paths, with damage and power cuts between them.
import random
import wornfs { Disk, Geometry, Loss, Place, Scratch, Volume }
import ./helpers/calls { Call, make_call, try_call }
import ./helpers/power { cancel_power_cut, cut_at_each_write }
import ./helpers/volumes {
  checked_blocks, contents_of, expect_balanced, long_name, remount, remounted,
}

type Item = folder | file(List<u8>)

// Every path but the top folder's, which is "".
type Model { items: Map<Text, Item> = Map() }

fn is_under(path: Str, folder: Str) -> Bool { path.starts_with("{folder}/") }

fn Model.can_hold(self, path: Str) -> Bool {
  parent = path.cut_last('/').0
  parent == "" or @items.get(parent) is some(:folder)
}

// Returns false, and changes nothing, if the call should be refused.
fn Model.apply(edit self, call: Call) -> Bool {
  match call {
    :make_folder(path) => {
      if not @can_hold(path) or @items.has(path) { return false }
      @items[path] = :folder
    }
    :write(path, contents) => {
      if not @can_hold(path) or @items.get(path) is some(:folder) { return false }
      @items[path] = :file(contents)
    }
    :remove(path) => {
      if not @items.has(path) or @items.any((other, _) => is_under(other, path)) { return false }
      _ = @items.swap_remove(path)
    }
    :move(from, to) => {
      if from == to or not @items.has(from) { return @items.has(from) }
      if not @can_hold(to) or @items.has(to) or is_under(to, from) { return false }
      for path in @items.keys() {
        if path == from or is_under(path, from) {
          @items[to + path[from.size..]] = @items.swap_remove(path) else panic("it's a key")
        }
      }
    }
    :guard(_) | :unguard(_) | :read(_) | :scrub => panic("this model's tests draw no such call")
    :rebalance => {}
  }

  true
}

fn read_all(edit volume: Volume) -> Model {
  var model = Model {}, folders: List<Text> = [""]
  while folders.pop() is some(folder) {
    for entry in volume.list(folder) {
      path = "{folder}/{entry.name}"
      model.items[path] = if entry.is_folder { :folder } else { :file(volume.read(path)) }
      if entry.is_folder { folders.push(path) }
    }
  }

  model
}

fn expect_agreement(edit volume: Volume, model: Model) {
  expect read_all(edit volume) == model

  // The running count of extra copies is what a fresh walk finds.
  extra_copies = volume.extra_copies()
  blocks = checked_blocks(edit volume)
  expect extra_copies == blocks.sum(block => block.places.size - 1)

  var seen = Set<Text>()
  for block in blocks {
    if block.role is :folder and seen.add(block.path) {
      folder = block.path.trim_suffix("/")
      expect block.files
        == model.items.count((path, item) => item is :file(_) and is_under(path, folder))
    }
  }
}

fn any_path(edit rng: random.Rng, model: Model) -> Text {
  paths = model.items.keys()
  if paths.is_empty() { "/none" } else { paths[rng.below(paths.size)] }
}

// This is usually a new name in a folder, but may be taken, or be under a file.
fn new_path(edit rng: random.Rng, model: Model) -> Text {
  var path = any_path(edit rng, model)
  if rng.below(8) == 0 { return path }
  if rng.below(4) > 0 { path = copy path.cut_last('/').0 }
  "{path}/{if rng.below(4) == 0 { "{rng.below(9)}" } else { long_name(rng.below(99)) }}"
}

fn any_call(edit rng: random.Rng, model: Model) -> Call {
  match rng.below(12) {
    0..=1 => :make_folder(new_path(edit rng, model))
    2..=5 => :write(new_path(edit rng, model), contents_of(rng.below(2500), rng.below(999)))
    6..=7 => :remove(any_path(edit rng, model))
    8..=10 => :move(any_path(edit rng, model), new_path(edit rng, model))
    else => :rebalance
  }
}

// Damages all but one copy of a block.
fn wear(edit volume: Volume, edit rng: random.Rng) {
  blocks = volume.blocks()
  places = blocks[rng.below(blocks.size)].places
  survivor = rng.below(places.size)
  for n, place in places {
    if n == survivor { continue }
    volume.damage(if rng.below(2) == 0 { :dead_sector(place) } else { :garbled_sector(place) })
  }
}

test "a volume agrees with a Map, through wear, power cuts and a full disk" (seed: u32) {
  set_time_limit(120s)
  var rng = random.new(seed), model = Model {}
  geometry = Geometry {
    surfaces: 1 + rng.below(4),
    tracks: 10 + rng.below(10),
    slots: 8 + rng.below(6),
  }

  var volume = Volume.format(Disk(geometry), rng.below(6 * geometry.surfaces))
  for step in 0..80 {
    if rng.below(6) == 0 { wear(edit volume, edit rng) }
    if rng.below(10) == 0 { volume.cut_power_after(rng.below(12)) }

    call = any_call(edit rng, model)
    var after = copy model
    is_allowed = after.apply(call)
    free = volume.free_sectors()
    problem = try_call(edit volume, call)
    cancel_power_cut(edit volume)
    match problem {
      none => {
        expect is_allowed
        model = after
        if call is :rebalance { expect_balanced(checked_blocks(edit volume)) }
      }
      some(:power_cut) => {
        remount(edit volume)
        if read_all(edit volume) == after { model = after }
      }
      some(:full) => expect is_allowed and free < 12 and call is not (:remove(_) | :rebalance)
      some(_) => expect not is_allowed
    }

    if problem is some(:power_cut) or step % 8 == 7 { expect_agreement(edit volume, model) }
  }
}

test "a power cut at any write leaves the old files or the new" {
  call: Call = each(
    Call.write("/a/{long_name(1)}", contents_of(3000)),
    :write("/a/{long_name(50)}", contents_of(10)),
    :move("/a", "/b/a"),
    :remove("/a/{long_name(2)}"),
    :rebalance,
  )

  var start = Volume.format(Disk(Geometry { surfaces: 3, tracks: 12, slots: 8 }), 12)
  for path in ["/a", "/b"] { start.make_folder(path) }
  start.rebalance()
  for n in 0..4 { start.write("/a/{long_name(n)}", "{n}") }
  before = read_all(edit start)
  var after = copy before
  expect after.apply(call)

  var outcomes = List<Bool>()
  for cut in cut_at_each_write(start, (edit trial) => make_call(edit trial, call)) {
    var off = copy cut
    expect off.list("/") fails :power_cut

    var volume = remounted(cut)
    has_happened = read_all(edit volume) == after
    expect_agreement(edit volume, if has_happened { after } else { before })
    outcomes.push(has_happened)
  }

  expect outcomes.is_sorted() and outcomes.last() == true and outcomes.size > 6
}

// Unlike `wear`, this may leave a folder's or a file's block with no copy, and may hit file data.
fn wreck(edit volume: Volume, edit rng: random.Rng, geometry: Geometry) {
  blocks = volume.blocks()
  places = blocks[rng.below(blocks.size)].places
  (surface, track) = (Int(places[0].surface), Int(places[0].track))
  match rng.below(4) {
    0 => for place in places { volume.damage(:dead_sector(place)) }
    1 => for place in places { volume.damage(:garbled_sector(place)) }
    2 => volume.damage(:garbled_sector(Place(surface, track, rng.below(geometry.slots))))
    else => volume.damage(:scratch(Scratch { surface, first_track: track, last_track: track }))
  }
}

fn is_explained(path: Str, losses: [Loss]) -> Bool {
  losses.any(loss => loss.path == path or is_under(path, loss.path.trim_suffix("/")))
}

// Each file has the bytes that were written, or else both the read and a scrub say that it's lost.
fn expect_bytes_or_loss(edit volume: Volume, model: Model) {
  var unreadable = List<Text>()
  for path, item in model.items {
    :file(contents) = item else continue
    found = volume.read(path) catch :lost | :damaged_data {
      unreadable.push(path)
      continue
    }

    expect found == contents
  }

  losses = volume.scrub()
  expect unreadable.all(path => is_explained(path, losses))
  expect losses.all(loss => loss.kind is not :file or unreadable.has(loss.path))
}

// Forgets the lost names and removes the damaged files, in the volume and in the model.
fn give_up_losses(edit volume: Volume, edit model: Model) {
  losses = volume.scrub()
  for path in model.items.keys() {
    _ = volume.describe(path) catch :lost { _ = model.items.swap_remove(path) }
  }

  volume.forget_lost_names()
  for loss in losses {
    if loss.kind is :file {
      volume.remove(loss.path)
      expect model.apply(:remove(loss.path))
    }
  }
}

test "when damage costs blocks and data, every loss is reported and the rest is right" (seed: u32) {
  set_time_limit(120s)
  var rng = random.new(seed), model = Model {}
  geometry = Geometry { surfaces: 1 + rng.below(4), tracks: 40, slots: 12 }
  var volume = Volume.format(Disk(geometry), rng.below(10 * geometry.surfaces))
  for step in 0..90 {
    if rng.below(10) == 0 { wreck(edit volume, edit rng, geometry) }

    call = any_call(edit rng, model)
    match try_call(edit volume, call) {
      none => expect model.apply(call)
      some(:lost) => expect call is not :rebalance and not volume.scrub().is_empty()
      some(_) => expect not model.apply(call)
    }

    if call is :rebalance {
      extra_copies = volume.extra_copies()
      blocks = checked_blocks(edit volume)
      expect_balanced(blocks)
      expect extra_copies == blocks.sum(block => block.places.size - 1)
    }

    if step % 15 == 14 { expect_bytes_or_loss(edit volume, model) }
    if step % 30 == 29 {
      give_up_losses(edit volume, edit model)
      if rng.below(2) == 0 { remount(edit volume) }
      expect_agreement(edit volume, model)
    }
  }
}
