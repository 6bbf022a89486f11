// The owner's cases for guarded files.
import crc
import wornfs { Disk, Geometry, Loss, Volume }
import ./helpers/ledger { ledger, ledger_volume, note, photo, rebalanced_ledger }
import ./helpers/power { cut_at_each_write }
import ./helpers/volumes { block_at, contents_of, data_places, large_shape, remount, remounted }

// The anchor's come first, then the top folder's, and then those of each file's index.
fn copies(edit volume: Volume) -> List<Int> { volume.blocks().map(block => block.places.size) }

test "case 1: a rebalancing finds the ledger its second copy" {
  var volume = ledger_volume(15)
  expect volume.extra_copies() == 8 and volume.exposed() == ["/ledger"]

  volume.rebalance()
  expect copies(edit volume) == [2, 2, 2, 2, 1]
  expect volume.extra_copies() == 15 and volume.exposed().is_empty()
}

test "case 1: both guarded files then survive any one surface or track" {
  var volume = rebalanced_ledger(15)
  volume.damage(
    if each(true, false) { :dead_surface(each(0..4)) } else { :dead_track(each(0..200)) }
  )
  remount(edit volume)
  expect volume.read("/ledger") == ledger and volume.read("/note") == note
}

test "case 1: that rebalancing happens completely or not at all" {
  var found = List<Int>()
  for cut in cut_at_each_write(ledger_volume(15), (edit trial) => trial.rebalance()) {
    var volume = remounted(cut)
    found.push(volume.extra_copies())
    expect volume.read("/ledger") == ledger and volume.read("/note") == note
    expect volume.read("/photo") == photo
  }

  found.dedup()
  expect found == [8, 15]
}

test "case 2: a file that can't be paid for is passed over" {
  var volume = rebalanced_ledger(14)
  expect volume.exposed() == ["/ledger"] and volume.extra_copies() == 14
  expect copies(edit volume) == [4, 4, 4, 3, 3]
  expect volume.guard("/") fails :not_a_file
  expect volume.guard("/nothing") fails :missing
}

test "case 2: on one surface, a guarded file is exposed" {
  var volume = Volume.format(Disk(Geometry { ..large_shape, surfaces: 1 }), 15)
  volume.write("/note", note)
  volume.guard("/note")
  if each(true, false) { volume.rebalance() }
  expect volume.extra_copies() == 0 and volume.exposed() == ["/note"]
}

test "case 3: one good copy of each sector is enough" {
  var volume = rebalanced_ledger(15)
  sectors = data_places(volume, "/ledger")
  volume.damage(:garbled_sector(sectors[0][each(0, 1)]))
  volume.damage(:dead_sector(sectors[9][each(0, 1)]))
  expect volume.read("/ledger") == ledger and volume.activity().copies_repaired == 2
  expect volume.extra_copies() == 15 and volume.exposed().is_empty()

  for place in sectors[0] { volume.damage(:dead_sector(place)) }
  expect volume.read("/ledger") fails :damaged_data
  expect volume.read_part("/ledger", 1024, 10_000) == ledger[1024..]
  expect volume.scrub() == [Loss { path: "/ledger", kind: :file }]
  expect volume.exposed() == ["/ledger"]
}

test "case 4: a replacement has a second copy if it can be paid for" {
  var volume = rebalanced_ledger(15)
  volume.write("/ledger", contents_of(10_240))
  expect volume.extra_copies() == 15 and volume.exposed().is_empty()

  volume.write("/ledger", contents_of(10_241))
  expect volume.describe("/ledger").is_guarded
  expect volume.exposed() == ["/ledger"] and volume.extra_copies() == 5

  volume.write("/ledger", contents_of(10_000))
  expect volume.extra_copies() == 15 and volume.exposed().is_empty()
}

test "case 5: unguarding keeps whichever copies are good" {
  var volume = rebalanced_ledger(15)
  for places in data_places(volume, "/ledger")[..2] {
    volume.damage(:dead_sector(places[each(0, 1)]))
  }

  volume.unguard("/ledger")
  expect volume.read("/ledger") == ledger
  expect volume.extra_copies() == 5 and volume.exposed().is_empty()
}

test "case 6: a second copy includes the folders that only its file depends on" {
  var volume = rebalanced_ledger(16)
  expect block_at(edit volume, "/photo").places.size == 2

  volume.make_folder("/new")
  before = volume.activity()
  volume.move("/ledger", "/new/ledger")
  expect volume.activity().blocks_read == before.blocks_read + 2
  expect volume.activity().blocks_recounted == before.blocks_recounted + 1
  expect volume.extra_copies() == 16 and volume.exposed() == ["/new/ledger"]

  volume.rebalance()
  expect ["/new", "/photo"].map(path => block_at(edit volume, path).places.size) == [2, 1]
  expect volume.exposed().is_empty()
}

// The checksum is that of the image which the program wrote before it had guarded files.
fn older_disk() -> Disk {
  var volume = Volume.format(Disk(large_shape), 500)
  volume.write("/ledger", contents_of(200_000))
  volume.rebalance()
  disk = volume.unmount()
  expect crc.crc32c(0, disk.to_image()) == 1_729_545_040
  disk
}

test "case 7: a file on an older disk is guarded, and survives one surface after another" {
  var volume = Volume.mount(older_disk())
  expect not volume.describe("/ledger").is_guarded
  volume.guard("/ledger")
  expect volume.exposed().is_empty()

  first = each(0..4)
  volume.damage(:dead_surface(first))
  remount(edit volume)
  expect volume.read("/ledger") == contents_of(200_000) and volume.exposed().is_empty()

  volume.damage(:dead_surface((first + each(1..4)) % 4))
  remount(edit volume)
  expect volume.read("/ledger") == contents_of(200_000)
}

// Case 8 is in refusals.tests.
