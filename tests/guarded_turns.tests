// The guarded files' turn in a rebalancing.
import random
import wornfs { BlockInfo, Damage, Disk, Geometry, Loss, Volume }
import /core/space { anchor_places }
import ./helpers/ledger { ledger, ledger_volume, note, photo, rebalanced_ledger }
import ./helpers/power { cut_at_each_write }
import ./helpers/volumes {
  block_at, contents_of, data_places, destroy_free, expect_balanced, large_shape, new_volume,
  remounted, stored_on, twins_of,
}

data File { path: Text, bytes: Size }

// The blocks' numbers of copies, and the files whose data is kept twice, in order of path.
data Outcome { copies: List<Int>, twinned: List<Text> = [] }

// Whether a block is in a file's index, or is above it and has no other file. No folder that has
// just one file may have more than one block.
fn is_own(block: BlockInfo, path: Str) -> Bool {
  block.files == 1 and (block.path == path or path.starts_with(block.path.trim_suffix("/") + "/"))
}

// Returns the block whose next copy is worth the most, on a disk with room for four of each.
fn next_block(blocks: [BlockInfo], copies: [Int]) -> Int? {
  open = List.filled_by(blocks.size, n => n).filter(n => copies[n] < 4)
  try open.min_by(n => (-blocks[n].files * 16.pow(3 - copies[n]), copies[n], n))
}

// Shares an allowance out one copy at a time, as README.md and NOTES.md describe it.
fn plain_outcome(blocks: [BlockInfo], guarded: [File], allowance: Size) -> Outcome {
  var outcome = Outcome { copies: List.filled(blocks.size, 1) }, left = allowance, is_waiting = true
  while left > 0 and next_block(blocks, outcome.copies) is some(next) {
    if not (is_waiting and blocks[next].files == 1) {
      outcome.copies[next] += 1
      left -= 1
      continue
    }

    is_waiting = false
    for file in guarded.sorted_by(file => (file.bytes, file.path[..])) {
      cost = file.bytes.ceil_div(1024) + blocks.count(block => is_own(block, file.path))
      if cost > left { continue }
      left -= cost
      if file.bytes > 0 { outcome.twinned.push(file.path) }
      for n, block in blocks {
        if is_own(block, file.path) { outcome.copies[n] = 2 }
      }
    }
  }

  outcome.twinned.sort()
  outcome
}

test "a rebalancing shares the allowance out as a plain model does" (seed: u32) {
  set_time_limit(120s)
  var rng = random.new(seed), files = Map<Text, Size>()
  allowance = rng.below([10, 40, 300][rng.below(3)])
  var volume = Volume.format(Disk(large_shape), allowance)
  folders = ["", "/a", "/a/b", "/a-", "/c", "/c/d"]
  for folder in folders[1..] { volume.make_folder(folder) }

  // With 16 files, a block's third copy is worth just as much as one file's second.
  for n in 0..[0, 0, 15, 16, 17][rng.below(5)] { volume.write("/c/plain {n}", "") }
  for _ in 0..3 {
    for _ in 0..rng.below(5) {
      path = "{folders[rng.below(folders.size)]}/{rng.below(3)}"
      files[path] = [0, 1, 1000, 1000, 3000, rng.below(20_000), 90_000][rng.below(7)]
      volume.write(path, contents_of(files[path]))
      if rng.below(4) > 0 { volume.guard(path) } else { volume.unguard(path) }
    }

    volume.rebalance()
    guarded = files
      .map((path, bytes) => File { path, bytes })
      .filter(file => volume.describe(file.path).is_guarded)
    blocks = volume.blocks()
    found = Outcome {
      copies: blocks.map(block => block.places.size),
      twinned: files.keys().filter(path => twins_of(volume, path) > 0).sorted(),
    }

    expect found == plain_outcome(blocks, guarded, allowance)
    expect volume.extra_copies()
      == found.copies.sum() - blocks.size + found.twinned.sum(path => files[path].ceil_div(1024))
  }
}

// The allowance is just enough for /f, beside the blocks that both files depend on.
fn with_two_files() -> Volume {
  var volume = new_volume(13)
  for path in ["/f", "/g"] { volume.write(path, contents_of(10_000)) }
  volume.guard("/f")
  volume.rebalance()
  expect volume.exposed().is_empty()
  volume
}

test "a file that loses its second copy to a smaller one keeps whichever copies are good" {
  var volume = with_two_files()
  volume.write("/g", "small")
  volume.guard("/g")
  for places in data_places(volume, "/f")[..2] {
    place = places[each(0, 1)]
    volume.damage(each(Damage.dead_sector(place), :garbled_sector(place)))
  }

  volume.rebalance()
  expect volume.exposed() == ["/f"] and twins_of(volume, "/f") == 0
  expect volume.read("/f") == contents_of(10_000)
}

test "a file that keeps its second copy has it repaired, and otherwise left alone" {
  var volume = with_two_files()
  var trial = copy volume
  trial.cut_power_after(0)
  expect trial.rebalance() succeeds

  sectors = data_places(volume, "/f")
  volume.damage(:dead_sector(sectors[0][each(0, 1)]))
  volume.damage(:garbled_sector(sectors[1][each(0, 1)]))
  volume.rebalance()
  expect volume.activity().copies_repaired == 2 and data_places(volume, "/f")[1..] == sectors[1..]
  expect stored_on(volume.disk()).all(item => item.good == item.places)
  expect twins_of(volume, "/f") == 10
}

test "a file with a sector that has no good copy is passed over, and loses nothing more" {
  var volume = with_two_files()
  sectors = data_places(volume, "/f")
  for place in sectors[0] + [sectors[1][each(0, 1)]] { volume.damage(:dead_sector(place)) }
  volume.rebalance()
  expect twins_of(volume, "/f") == 0 and volume.extra_copies() == 12
  expect volume.read_part("/f", 1024, 10_000) == contents_of(10_000)[1024..]
}

test "a file with a lost sector keeps its other second copies until the next rebalancing" {
  var volume = Volume.format(Disk(large_shape), 200)
  contents = contents_of(80_000)
  volume.write("/big", contents)
  volume.guard("/big")
  volume.rebalance()
  for place in data_places(volume, "/big")[0] { volume.damage(:dead_sector(place)) }
  expect volume.scrub() == [Loss { path: "/big", kind: :file }] and volume.extra_copies() == 88

  for surface in 0..4 {
    var worn = copy volume
    worn.damage(:dead_surface(surface))
    expect worn.read_part("/big", 1024, contents.size) == contents[1024..]
  }

  volume.rebalance()
  expect volume.extra_copies() == 9
}

test "a file that has lost part of its index is passed over" {
  var volume = new_volume(300)
  volume.write("/f", contents_of(200_000))
  volume.guard("/f")
  for place in volume.blocks()[5].places { volume.damage(:dead_sector(place)) }
  volume.rebalance()
  expect twins_of(volume, "/f") == 0 and volume.exposed() == ["/f"]
  expect volume.read_part("/f", 0, 170 * 1024) == contents_of(170 * 1024)
}

fn on_two_surfaces() -> Volume {
  Volume.format(Disk(Geometry { surfaces: 2, tracks: 40, slots: 16 }), 40)
}

test "a file that has no room is passed over for a larger one that has" {
  var volume = on_two_surfaces()
  volume.write("/small", contents_of(10_000))
  for n in 0..4 { volume.write("/{n}", contents_of(11_000)) }
  larger = List
      .filled_by(4, n => "/{n}")
      .first_where(path => data_places(volume, path).count(places => places[0].surface == 0) < 4)
    else panic("files take turns on the surfaces")

  // Both are guarded while the second surface has only a few sectors.
  destroy_free(edit volume, surface: 1, leaving: 8)
  volume.guard("/small")
  volume.guard(larger)
  volume.rebalance()
  expect volume.exposed() == ["/small"] and twins_of(volume, "/small") == 0
  expect_balanced(volume.blocks())
}

test "no file has a turn if a block that several depend on has no room for a second copy" {
  var volume = on_two_surfaces()
  for path in ["/f", "/g"] { volume.write(path, "x") }
  volume.guard("/f")
  for place in anchor_places(volume.disk().geometry) {
    if place.surface == 1 { volume.damage(:dead_sector(place)) }
  }

  volume.rebalance()
  expect volume.extra_copies() == 0 and volume.read("/f") == "x".bytes
}

test "a file that has its second copy needs no more room to keep it" {
  var volume = on_two_surfaces()
  for path in ["/f", "/g"] { volume.write(path, contents_of(10_000)) }
  volume.guard("/f")

  // This sector is for the top folder, which may have to be written again.
  destroy_free(edit volume, surface: 1, leaving: 1)
  volume.rebalance()
  expect volume.exposed().is_empty()
}

// The anchor's come first, then the top folder's, and then those of each file's index.
fn copy_counts(edit volume: Volume) -> List<Int> { volume.blocks().map(block => block.places.size) }

test "a rebalancing finds the ledger its second copy" {
  var volume = ledger_volume(15)
  expect volume.extra_copies() == 8 and volume.exposed() == ["/ledger"]

  volume.rebalance()
  expect copy_counts(edit volume) == [2, 2, 2, 2, 1]
  expect volume.extra_copies() == 15 and volume.exposed().is_empty()
}

test "a rebalancing that gives a second copy happens completely or not at all" {
  var found = List<Int>()
  for cut in cut_at_each_write(ledger_volume(15), (edit trial) => trial.rebalance()) {
    var volume = remounted(cut)
    found.push(volume.extra_copies())
    expect volume.read("/ledger") == ledger and volume.read("/note") == note
    expect volume.read("/photo") == photo
  }

  found.dedup()
  expect found == [8, 15]
}

test "a file that can't be paid for is passed over" {
  var volume = rebalanced_ledger(14)
  expect volume.exposed() == ["/ledger"] and volume.extra_copies() == 14
  expect copy_counts(edit volume) == [4, 4, 4, 3, 3]
  expect volume.guard("/") fails :not_a_file
  expect volume.guard("/nothing") fails :missing
}

test "a second copy includes the folders that only its file depends on" {
  var volume = rebalanced_ledger(16)
  expect block_at(edit volume, "/photo").places.size == 2

  volume.make_folder("/new")
  before = volume.activity()
  volume.move("/ledger", "/new/ledger")
  expect volume.activity().blocks_read == before.blocks_read + 2
  expect volume.activity().blocks_recounted == before.blocks_recounted + 1
  expect volume.extra_copies() == 16 and volume.exposed() == ["/new/ledger"]

  volume.rebalance()
  expect ["/new", "/photo"].map(path => block_at(edit volume, path).places.size) == [2, 1]
  expect volume.exposed().is_empty()
}
