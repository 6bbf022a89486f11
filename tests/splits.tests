// The copies of a block that splits, and of the blocks above it. splits_drawn.tests tries the same
// rules on drawn changes.
import wornfs { BlockInfo, Disk, Geometry, Volume }
import /core/space { anchor_places }
import ./helpers/power { cut_at_each_write }
import ./helpers/volumes {
  checked_blocks, contents_of, expect_balanced, large_shape, long_name, new_volume, places_of,
  remount, remounted, shape,
}

fn shelf(n: Int) -> Text { "/shelf-{n.zero_pad(2)}" }

fn item(n: Int) -> Text { "{shelf(n / 40)}/item-{(n % 40).zero_pad(2)}" }

// The top folder has `count` shelves of 40 files. It outgrows one block at the 27th.
fn shelves(count: Int, allowance: Size) -> Volume {
  var volume = Volume.format(Disk(large_shape), allowance)
  for n in 0..40 * count {
    if n % 40 == 0 { volume.make_folder(shelf(n / 40)) }
    volume.write(item(n), contents_of(120, n))
  }

  volume
}

fn balanced_shelves(count: Int, allowance: Size) -> Volume {
  var volume = shelves(count, allowance)
  volume.rebalance()
  volume
}

// The anchor, the top folder's top block, and then the blocks under that which hold its names.
fn top_blocks(edit volume: Volume) -> List<BlockInfo> {
  volume.blocks().filter(block => block.path == "/")
}

fn top_copies(edit volume: Volume) -> List<Int> {
  top_blocks(edit volume).map(block => block.places.size)
}

fn top_files(edit volume: Volume) -> List<Int> {
  top_blocks(edit volume).map(block => Int(block.files))
}

fn expect_items(edit volume: Volume, count: Int) {
  for n in 0..count { expect volume.read(item(n)) == contents_of(120, n) }
}

test "after the top folder splits, no one sector of it hides a file" {
  set_time_limit(120s)
  var volume = balanced_shelves(26, allowance: 32)
  expect top_copies(edit volume) == [3, 3]

  volume.make_folder(shelf(26))
  expect volume.extra_copies() == 32
  expect top_files(edit volume) == [1040, 1040, 560, 480]
  expect top_copies(edit volume) == [2, 2, 2, 2]
  for place in top_blocks(edit volume).flat_map(block => copy block.places) {
    var worn = copy volume
    worn.damage(:dead_sector(place))
    remount(edit worn)
    expect_items(edit worn, 1040)
  }
}

test "the halves of a lower block share its copies" {
  var volume = balanced_shelves(40, allowance: 32)
  expect top_copies(edit volume) == [3, 3, 2, 3] and top_files(edit volume)[3] == 1040
  volume.make_folder(shelf(40))
  expect top_copies(edit volume) == [3, 3, 2, 2, 2]
}

test "a block above gives up only a copy that's worth more to a half" {
  (allowance, before, after): (Size, [Int; 2], [Int; 4]) =
    each((3, [3, 2], [2, 2, 2, 1]), (2, [2, 2], [2, 2, 1, 1]))
  var volume = balanced_shelves(26, allowance)
  expect top_copies(edit volume) == before
  volume.make_folder(shelf(26))
  expect top_copies(edit volume) == after
}

test "a split that the allowance can pay for takes no block's copies" {
  var volume = shelves(26, allowance: 500)
  expect top_copies(edit volume) == [4, 4]
  volume.make_folder(shelf(26))
  expect top_copies(edit volume) == [4, 4, 4, 4] and volume.extra_copies() == 12
}

// Returns the number of copies of each of the top folder's blocks, parents first.
fn top_folder_copies(edit volume: Volume) -> List<Int> {
  checked_blocks(edit volume).filter(block => block.role is :folder).map(block => block.places.size)
}

test "the halves of a block that splits get what's left of the allowance, and then share" {
  // The anchor and the folder's top block take six sectors, and `left` are left.
  (left, first, second): (Size, [Int; 3], [Int; 4]) = each(
    (0, [3, 2, 2], [2, 2, 2, 2]),
    (2, [3, 3, 3], [3, 3, 2, 2]),
    (3, [3, 3, 3], [3, 3, 3, 2]),
    (5, [4, 4, 3], [3, 4, 3, 3]),
    (6, [4, 4, 4], [3, 4, 3, 3]),
    (7, [4, 4, 4], [4, 4, 3, 3]),
    (8, [4, 4, 4], [4, 4, 4, 3]),
    (9, [4, 4, 4], [4, 4, 4, 4]),
    (50, [4, 4, 4], [4, 4, 4, 4]),
  )

  var volume = new_volume(6 + left)
  for n in 0..5 { volume.write(long_name(n), "") }
  expect top_folder_copies(edit volume) == first

  // This time the block that splits isn't the folder's top one.
  for n in 5..8 { volume.write(long_name(n), "") }
  expect top_folder_copies(edit volume) == second
}

test "the halves of a block that splits get no more copies than it had" {
  var volume = new_volume(50)
  volume.make_folder("/new")
  for n in 0..8 { volume.write("/new/{long_name(n)}", "") }
  parts = volume.blocks().filter(block => block.path == "/new")
  expect parts.map(block => block.places.size) == [1, 1, 1, 1]
}

test "a move that splits a block shares its copies without reading or recounting more" {
  var volume = balanced_shelves(26, allowance: 32)
  before = volume.activity()
  volume.move(item(0), shelf(26))
  after = volume.activity()
  expect after.blocks_read - before.blocks_read == 3
  expect after.blocks_recounted - before.blocks_recounted == 2
  expect top_files(edit volume) == [1040, 1040, 559, 481]
  expect top_copies(edit volume) == [2, 2, 2, 2]
}

test "a power cut at any write of a split leaves the old copies or the new" {
  set_time_limit(120s)
  start = balanced_shelves(26, allowance: 32)
  var outcomes = List<Bool>()
  for cut in cut_at_each_write(start, (edit trial) => trial.make_folder(shelf(26))) {
    var volume = remounted(cut)
    has_happened = volume.list("/").size == 27
    expected: List<Int> = if has_happened { [2, 2, 2, 2] } else { [3, 3] }
    expect top_copies(edit volume) == expected
    expect_items(edit volume, 1040)
    outcomes.push(has_happened)
  }

  expect outcomes.is_sorted() and outcomes.first() == false and outcomes.last() == true
}

test "a volume can be rebalanced after a split" {
  var volume = balanced_shelves(26, allowance: 32)
  volume.make_folder(shelf(26))
  volume.rebalance()
  expect_balanced(checked_blocks(edit volume))
  expect volume.extra_copies() == 32
}

// The anchor and the top folder have the whole allowance, and one more long name will split it.
fn about_to_split() -> Volume {
  var volume = new_volume(6)
  for n in 0..4 { volume.write(long_name(n), "") }
  expect top_copies(edit volume) == [4, 4]
  volume
}

// Takes all but this many of the free sectors, with two files.
fn fill_all_but(edit volume: Volume, sectors: Size) {
  volume.write("/a", contents_of((volume.free_sectors() - 100) * 1024))
  volume.write("/b", contents_of((volume.free_sectors() - 1 - sectors) * 1024))
  expect volume.free_sectors() == sectors
}

// The new folder and the two halves each take a sector, and have another kept for them.
const room_for_split = 6

test "a split that takes copies from the anchor needs no more room than one that doesn't" {
  var volume = about_to_split()
  fill_all_but(edit volume, room_for_split)
  expect volume.make_folder(long_name(4)) succeeds
  expect top_copies(edit volume) == [3, 3, 2, 2]
  expect volume.rebalance() succeeds
  expect volume.remove("/b") succeeds
}

test "a split that's refused leaves every copy where it was" {
  var volume = about_to_split()
  fill_all_but(edit volume, room_for_split - 1)
  before = volume.blocks()
  expect volume.make_folder(long_name(4)) fails :full
  expect volume.extra_copies() == 6 and volume.free_sectors() == room_for_split - 1
  if each(true, false) { remount(edit volume) }
  expect checked_blocks(edit volume) == before
}

test "a block above keeps a copy that would be worth just as much to a half" {
  // With 16 files in all, the anchor's third copy ties with the second of a half that has one.
  (files, expected): (Int, [Int; 4]) = each((15, [2, 2, 2, 2]), (16, [3, 2, 2, 1]))
  var volume = new_volume(4)
  for n in 0..4 { volume.make_folder(long_name(n)) }
  for n in 1..files { volume.write("{long_name(0)}/{n}", "") }
  expect top_copies(edit volume) == [3, 3]

  volume.write(long_name(4), "")
  expect top_files(edit volume) == [files, files, files - 1, 1]
  expect top_copies(edit volume) == expected
}

fn folder_copies(edit volume: Volume, path: Str) -> List<Int> {
  checked_blocks(edit volume).filter(block => block.path == path).map(block => block.places.size)
}

test "the copies of a block that a move empties go to the halves of one that it splits" {
  var volume = Volume.format(Disk(Geometry { ..shape, surfaces: 2 }), 6)
  for folder in ["/from", "/to"] { volume.make_folder(folder) }
  for n in 0..5 { volume.make_folder("/from/{long_name(n)}") }
  volume.remove("/from/{long_name(3)}")
  for n in 0..4 { volume.make_folder("/to/{long_name(n)}") }
  for path in ["/from/{long_name(0)}", "/from/{long_name(4)}", "/to/{long_name(0)}"] {
    for n in 0..2 { volume.write("{path}/{n}", "") }
  }

  volume.rebalance()
  expect folder_copies(edit volume, "/from") == [2, 2, 2]
    and folder_copies(edit volume, "/to") == [2]

  volume.move("/from/{long_name(4)}", "/to/{long_name(4)}")
  expect folder_copies(edit volume, "/from") == [2, 2]
  expect folder_copies(edit volume, "/to") == [2, 2, 1]
  expect top_copies(edit volume) == [2, 2]
}

test "a move that empties blocks at two levels gives a split the copies of both" {
  var volume = Volume.format(Disk(Geometry { ..shape, surfaces: 2 }), 14)
  for folder in ["/from", "/to"] { volume.make_folder(folder) }
  for n in 0..20 { volume.write("/from/{long_name(n)}", "") }
  for n in 1..19 { volume.remove("/from/{long_name(n)}") }
  for n in 0..4 { volume.write("/to/{long_name(n)}", "") }
  volume.rebalance()
  expect folder_copies(edit volume, "/from") == [2, 2, 2, 2, 2] and volume.extra_copies() == 14

  volume.move("/from/{long_name(19)}", "/to/{long_name(19)}")
  expect folder_copies(edit volume, "/from") == [2, 2, 2]
  expect folder_copies(edit volume, "/to") == [2, 2, 2]
}

test "in a split, the blocks above both ends of a move count its files once" {
  var volume = new_volume(7)
  volume.make_folder("/to")
  for n in 0..4 { volume.make_folder("/to/{long_name(n)}") }
  for n in 0..17 { volume.write("/to/{long_name(0)}/{n}", "") }
  volume.rebalance()
  for n in 14..17 { volume.remove("/to/{long_name(0)}/{n}") }
  volume.make_folder("/from")
  volume.write("/from/f", "")
  expect top_copies(edit volume) == [3, 3] and folder_copies(edit volume, "/to") == [3]

  // With 16 files and not 15, the top folder's third copy would tie with the later half's second.
  volume.move("/from/f", "/to/{long_name(4)}")
  expect top_copies(edit volume) == [3, 2] and folder_copies(edit volume, "/to") == [2, 2, 2]
}

// Destroys the surfaces from `first` on, but for the sectors that are only for anchors.
fn leave_only_anchors(edit volume: Volume, first: Int) {
  for_anchors = Set.of(anchor_places(shape))
  for place in places_of(shape) {
    if place.surface >= first and not for_anchors.has(place) { volume.damage(:dead_sector(place)) }
  }
}

test "a block above gives up no copy that the halves have no room for" {
  // The top folder's dead copies can't be replaced, so their part of the allowance is free.
  (surfaces, expected): (Int, [Int; 4]) =
    each((1, [4, 1, 1, 1]), (2, [4, 2, 2, 2]), (3, [3, 3, 2, 2]))
  var volume = about_to_split()
  leave_only_anchors(edit volume, first: surfaces)
  volume.make_folder(long_name(4))
  expect volume.extra_copies() == expected.sum() - 4
  expect top_copies(edit volume) == expected
}
