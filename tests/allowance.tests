// Raising and lowering the allowance.
import crc
import random
import wornfs { Disk, Geometry, Place, Problem, Scratch, Volume }
import /core/space { anchor_places }
import ./helpers/calls { Call, try_call }
import ./helpers/drawn_files {
  Files, any_call, battered, drawn_volume, expect_rules_kept, files_after, files_on, readable, wear,
}
import ./helpers/ledger { ledger, note, photo, rebalanced_ledger }
import ./helpers/power { cut_at_each_write }
import ./helpers/volumes {
  block_at, checked_blocks, contents_of, expect_balanced, large_shape, long_name, new_volume,
  places_of, remount, remounted, shape, stored_on,
}
import ./helpers/worn_disks { expect_working_reserve, secondhand_disk }

// The checksum is that of the image which the program wrote while the allowance was fixed.
fn older_ledger() -> Volume {
  disk = rebalanced_ledger(14).unmount()
  expect crc.crc32c(0, disk.to_image()) == 3_977_405_422
  Volume.mount(disk)
}

test "a raise is spent at the next rebalancing" {
  var volume = if each(true, false) { rebalanced_ledger(14) } else { older_ledger() }
  expect volume.extra_copies() == 14 and volume.free_sectors() == 12_592
  expect volume.exposed() == ["/ledger"]

  volume.set_allowance(15)
  expect volume.extra_copies() == 14 and volume.free_sectors() == 12_590
  expect volume.exposed() == ["/ledger"]

  volume.rebalance()
  expect volume.extra_copies() == 15 and volume.exposed().is_empty()
}

test "a replacement draws on an allowance that was raised from nothing" {
  var volume = rebalanced_ledger(0)
  volume.set_allowance(500)
  expect volume.extra_copies() == 0 and volume.free_sectors() == 11_617

  volume.write("/note", contents_of(100, seed: 4))
  expect volume.extra_copies() == 2 and volume.exposed() == ["/ledger", "/note"]

  volume.rebalance()
  expect volume.extra_copies() == 26 and volume.exposed().is_empty()
}

test "lowering gives sectors back, and a guard is held to the new allowance" {
  var volume = rebalanced_ledger(500)
  expect volume.extra_copies() == 26 and volume.free_sectors() == 11_620
  volume.set_allowance(500)
  expect volume.extra_copies() == 26 and volume.free_sectors() == 11_620

  volume.set_allowance(40)
  expect volume.extra_copies() == 26 and volume.free_sectors() == 12_540
  expect volume.exposed().is_empty()

  if each(true, false) { remount(edit volume) }
  expect volume.allowance() == 40
  volume.write("/big", contents_of(20_480))
  volume.guard("/big")
  expect volume.extra_copies() == 26 and volume.exposed() == ["/big"]
}

test "a raise may take every free sector, and a full volume can lower it again" {
  var volume = rebalanced_ledger(15)
  expect volume.free_sectors() == 12_588
  expect volume.set_allowance(each(6310, 20_000, 1 << 56)) fails :full
  expect volume.allowance() == 15

  volume.set_allowance(6309)
  expect volume.free_sectors() == 0
  expect volume.make_folder("/new") fails :full

  volume.set_allowance(100)
  expect volume.free_sectors() == 12_418
  expect volume.make_folder("/new") succeeds
}

test "a volume that a raise has filled can rebalance, unguard and remove" {
  var volume = rebalanced_ledger(15)
  volume.set_allowance(6309)
  volume.rebalance()
  expect volume.extra_copies() == 26
  expect volume.unguard("/ledger") succeeds
  expect volume.remove("/photo") succeeds
}

test "a dead surface's sectors can't pay for a raise" {
  var volume = rebalanced_ledger(15)
  volume.damage(:dead_surface(each(0..4)))
  remount(edit volume)
  expect volume.set_allowance(5000) fails :full
  expect volume.allowance() == 15
  expect volume.set_allowance(4000) succeeds
  expect volume.read("/ledger") == ledger and volume.read("/note") == note
}

test "a power cut leaves the old allowance or the new" {
  var found = List<Int>()
  for cut in cut_at_each_write(rebalanced_ledger(14), (edit trial) => trial.set_allowance(15)) {
    var volume = remounted(cut)
    found.push(volume.allowance())
    expect volume.extra_copies() == 14
    expect volume.read("/ledger") == ledger and volume.read("/note") == note
    expect volume.read("/photo") == photo
  }

  found.dedup()
  expect found == [14, 15]
}

test "the allowance can be lowered to the copies in use, and no further" {
  var volume = rebalanced_ledger(500)
  image = volume.disk().to_image()
  expect volume.set_allowance(each(0, 25)) fails :allowance_in_use
  expect volume.allowance() == 500 and volume.disk().to_image() == image

  volume.set_allowance(26)
  remount(edit volume)
  expect volume.allowance() == 26 and volume.extra_copies() == 26
}

test "an allowance that was never spent can go back to nothing" {
  var volume = rebalanced_ledger(0)
  free = volume.free_sectors()
  for allowance in [500, 0] { volume.set_allowance(allowance) }
  remount(edit volume)
  expect volume.allowance() == 0 and volume.free_sectors() == free
}

test "asking for the same allowance writes nothing, even on a full and damaged disk" {
  var volume = rebalanced_ledger(15)
  volume.set_allowance(6309)
  volume.damage(:dead_surface(each(0..4)))
  image = volume.disk().to_image()
  volume.set_allowance(6309)
  expect volume.disk().to_image() == image and volume.extra_copies() == 15
}

test "after a power cut, asking for the old allowance doesn't pretend that it's on the disk" {
  var volume = rebalanced_ledger(14)
  volume.cut_power_after(1)
  expect volume.set_allowance(15) fails :power_cut
  expect volume.set_allowance(14) fails :power_cut
  remount(edit volume)
  expect volume.allowance() == 15
}

fn anchor_copies(volume: Volume) -> List<Place> { copy stored_on(volume.disk())[0].good }

test "a split draws on the new allowance" {
  // The anchor and the top folder take six sectors.
  (was, now, copies): (Size, Size, [Int; 3]) = each((6, 12, [4, 4, 4]), (12, 6, [3, 2, 2]))
  var volume = new_volume(was)
  volume.set_allowance(now)
  for n in 0..5 { volume.write(long_name(n), "") }
  folder = volume.blocks().filter(block => block.role is :folder)
  expect folder.map(block => block.places.size) == copies
}

test "a disk that's filled after a raise still has room for distant copies" {
  geometry = Geometry { surfaces: 2, tracks: 100, slots: 16 }
  var volume = Volume.format(Disk(geometry), 0)
  volume.set_allowance(600)
  for n in 0..400 { volume.write("/{n}", "") }
  volume.write("/big", contents_of((volume.free_sectors() - 20) * 1024))
  volume.rebalance()
  for block in volume.blocks() {
    expect block.places is [a, b] and (Int(a.track) - Int(b.track)).abs() >= geometry.tracks / 4
  }
}

test "the anchor keeps its copy on a surface that has one track left" {
  var volume = new_volume(6)
  last = anchor_copies(volume)[each(0..4)]
  for track in 0..shape.tracks {
    if track == last.track { continue }
    volume.damage(:scratch(Scratch {
      surface: last.surface,
      first_track: track,
      last_track: track,
    }))
  }

  for allowance in [7, 6] {
    volume.set_allowance(allowance)
    expect anchor_copies(volume).size == 4
  }
}

test "a change that would cost the anchor a working copy is refused" {
  var volume = new_volume(10)
  before = anchor_copies(volume)
  for place in anchor_places(shape) {
    if place.surface == 0 and not before.has(place) { volume.damage(:dead_sector(place)) }
  }

  expect volume.set_allowance(each(6, 11)) fails :full
  expect anchor_copies(volume) == before and volume.extra_copies() == 6
  volume.make_folder("/new")
  remount(edit volume)
  expect volume.allowance() == 10
}

test "the anchor's dead copy is replaced if there's room, and is otherwise given up" {
  var volume = new_volume(6)
  dead = anchor_copies(volume)[each(0..4)]
  has_room = each(true, false)
  volume.damage(if has_room { :dead_sector(dead) } else { :dead_surface(dead.surface) })
  volume.set_allowance(7)
  expect (anchor_copies(volume).size, volume.extra_copies(), volume.activity().copies_repaired)
    == if has_room { (4, 6, 1) } else { (3, 5, 0) }
}

test "after a power cut in the change, one surface is still enough" {
  var volume = Volume.format(Disk(Geometry { surfaces: 3, tracks: 8, slots: 8 }), 6)
  volume.write("/kept", "")
  volume.rebalance()
  volume.cut_power_after(each(0..6))
  expect volume.set_allowance(7) fails :power_cut

  survivor = each(0..3)
  for surface in 0..3 {
    if surface != survivor { volume.damage(:dead_surface(surface)) }
  }

  remount(edit volume)
  expect volume.allowance() is 6 | 7 and volume.read("/kept").is_empty()
}

test "README.md's way of raising the allowance makes a disk's guarded records safe" {
  set_time_limit(120s)
  var volume = Volume.format(Disk(large_shape), 500)
  for n in 0..3000 { volume.write("/record {n}", "record {n}") }
  for n in 0..400 { volume.guard("/record {n}") }
  volume.rebalance()
  expect volume.exposed().size > 200

  var needed = 0
  for path in volume.exposed() { needed += volume.describe(path).bytes.ceil_div(1000) + 1 }
  volume.set_allowance(volume.allowance() + needed)
  volume.rebalance()
  expect volume.exposed().is_empty()
}

// Returns the largest allowance that the sectors which work can pay for, by NOTES.md's reckoning.
// It's worked out from the disk itself. `parents` is how many blocks have a sector kept for them.
fn largest_allowance(volume: Volume, parents: Size) -> Int {
  geometry = volume.disk().geometry
  items = stored_on(volume.disk())
  unfree = Set.of(anchor_places(geometry) + items.flat_map(item => copy item.places))
  working = places_of(geometry)
    .count(place => not unfree.has(place) and volume.disk().read(place) is not none)
  slack = 2 * geometry.surfaces * geometry.most_copies()
  (working + volume.extra_copies() - parents - slack).floor_div(2)
}

test "a worn disk's allowance goes just as high as its working sectors can pay" (seed: u32) {
  set_time_limit(120s)
  var rng = random.new(seed)
  surfaces = 1 + rng.below(4)
  var volume = Volume.format(secondhand_disk(edit rng, surfaces), rng.below(6 * surfaces))
  for depth in 1..=8 { volume.make_folder("/d".repeat(depth)) }
  path = "/d".repeat(8) + "/f"
  sectors = rng.below(volume.free_sectors() / 2)
  volume.write(path, contents_of(sectors * 1024))
  volume.rebalance()
  if rng.below(2) == 0 { remount(edit volume) }

  // The nine folders link to other blocks, and so does the top of a large file's index.
  most = largest_allowance(volume, parents: if sectors > 127 { 10 } else { 9 })
  var trial = copy volume
  expect trial.set_allowance(most + 1) fails :full
  volume.set_allowance(most)
  expect_working_reserve(volume)

  top_copies = block_at(edit volume, "/").places.size
  volume.rebalance()
  expect_balanced(checked_blocks(edit volume))
  volume.remove(path)
  expect block_at(edit volume, "/").places.size >= top_copies
}

test "however a volume is damaged, a new allowance loses no byte, even in a power cut" (seed: u32) {
  set_time_limit(120s)
  var rng = random.new(seed), files = Files()
  start = battered(edit rng, edit files)
  (was, wanted) = (start.allowance(), start.extra_copies() + rng.below(20))
  before = files.map((path, file) => readable(start, path, file.contents.size))
  cuts = cut_at_each_write(start, (edit trial) => trial.set_allowance(wanted) catch :full {})
  var done = copy start, expected = wanted
  done.set_allowance(wanted) catch :full { expected = was }
  expect expected == wanted or wanted > was

  for cut in cuts + [done] {
    is_cut = not cut.disk().has_power()
    expect stored_on(cut.disk())[1..] == stored_on(start.disk())[1..]

    var volume = remounted(cut)
    expect files.map((path, file) => readable(volume, path, file.contents.size)) == before
    expect volume.allowance() == expected or (is_cut and volume.allowance() == was)
  }
}

test "the rules hold as the allowance goes up and down between other calls" (seed: u32) {
  set_time_limit(120s)
  var rng = random.new(seed), files = Files()
  var volume = drawn_volume(edit rng), allowance = volume.allowance()
  for _ in 0..30 {
    if rng.below(3) == 0 { wear(edit volume, edit rng) }
    if rng.below(8) == 0 { remount(edit volume) }
    expect volume.allowance() == allowance

    (spent, most) = (volume.extra_copies(), allowance + volume.free_sectors() / 2)
    wanted = [spent, most, rng.below(most + 9)][rng.below(3)]
    {
      volume.set_allowance(wanted)
      expect wanted >= spent and wanted <= most
      allowance = wanted
    } catch problem {
      expect problem == if wanted < spent { Problem.allowance_in_use } else { :full }
      expect wanted < spent or wanted > allowance + volume.free_sectors() / 2
    }

    call = any_call(edit rng, files)
    match try_call(edit volume, call) {
      none => files = files_after(files, call)
      some(problem) => expect problem is :full and call is :write(_, _) | :guard(_) | :move(_, _)
    }

    expect_rules_kept(volume, files)
  }

  expect files_on(volume) == files
}

test "a volume that a raise has filled can unguard, remove and rebalance, after damage" (
  seed: u32,
) {
  set_time_limit(120s)
  var rng = random.new(seed), files = Files()
  var volume = battered(edit rng, edit files)
  if rng.below(2) == 0 { remount(edit volume) }

  // A refusal finds the dead sectors, so the second try asks for just what there is.
  for _ in 0..2 {
    volume.set_allowance(volume.allowance() + volume.free_sectors() / 2) catch :full {}
  }

  expect volume.free_sectors() < 2
  if rng.below(2) == 0 { _ = volume.scrub() }
  for path in files.keys() {
    var trial = copy volume
    expect try_call(edit trial, [Call.unguard(path), :remove(path)][rng.below(2)]) is none
      | some(:lost)
  }

  volume.rebalance()
  expect_balanced(volume.blocks())
}
