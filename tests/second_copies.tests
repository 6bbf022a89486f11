// The second copy that a file gets when it's guarded or replaced, and gives back when it's
// unguarded.
import random
import wornfs { Damage, Disk, Geometry, Scratch, Volume }
import ./helpers/calls { Call, try_call }
import ./helpers/drawn_files { Files, battered, readable }
import ./helpers/ledger { ledger, rebalanced_ledger }
import ./helpers/volumes {
  block_at, contents_of, data_places, destroy_free, long_name, new_volume, remount, stored_on,
  twins_of,
}

// The anchor and the top folder take six sectors of the allowance, and `left` are left.
fn with_file(left: Size, bytes: Size) -> Volume {
  var volume = new_volume(6 + left)
  volume.write("/f", contents_of(bytes))
  volume
}

test "a file gets its whole second copy if the allowance can pay, and otherwise none of it" {
  (bytes, sectors, blocks) = each((0, 0, 1), (1, 1, 1), (10_000, 10, 1), (200_000, 196, 4))
  cost = sectors + blocks
  left = cost + each(-1, 0, 5)
  var volume = with_file(left, bytes)
  volume.guard("/f")
  for _ in 0..2 {
    expect volume.extra_copies() == 6 + if left >= cost { cost } else { 0 }
    expect stored_on(volume.disk())[2..].all(item => {
      item.good.size == if left >= cost { 2 } else { 1 }
    })

    remount(edit volume)
  }

  expect volume.blocks().size == 2 + blocks
}

test "a file with a second copy reads back after any one surface or track dies" {
  var volume = with_file(200, 200_000)
  volume.guard("/f")
  volume.damage(each(Damage.dead_surface(each(0..4)), :dead_track(each(0..32))))
  remount(edit volume)
  expect volume.read("/f") == contents_of(200_000)
}

test "a replacement counts what the old contents give back" {
  var volume = with_file(11, 10_000)
  volume.guard("/f")
  for (bytes, twins) in [(10_240, 10), (10_241, 0), (1, 1), (10_000, 10)] {
    volume.write("/f", contents_of(bytes, seed: bytes))
    expect twins_of(volume, "/f") == twins and volume.extra_copies() == 7 + twins
    expect volume.read("/f") == contents_of(bytes, seed: bytes)
  }
}

test "a move keeps the second copy, and removal gives it all back" {
  var volume = new_volume(17)
  free = volume.free_sectors()
  volume.write("/f", contents_of(10_000))
  volume.guard("/f")
  places = data_places(volume, "/f")
  volume.move("/f", "/g")
  expect data_places(volume, "/g") == places and volume.extra_copies() == 17

  volume.remove("/g")
  expect volume.extra_copies() == 6 and volume.free_sectors() == free
}

test "repeating a guard gives no second copy, even if it could now be paid for" {
  var volume = with_file(11, 10_000)
  volume.write("/g", "g")
  for path in ["/g", "/f"] { volume.guard(path) }
  volume.remove("/g")
  volume.guard("/f")
  expect volume.extra_copies() == 6
}

test "a file with a damaged sector is marked, but gets no second copy" {
  var volume = with_file(20, 10_000)
  place = data_places(volume, "/f")[each(0, 9)][0]
  volume.damage(each(Damage.dead_sector(place), :garbled_sector(place)))
  volume.guard("/f")
  expect volume.describe("/f").is_guarded and volume.extra_copies() == 6
}

test "unguarding keeps a good copy of each sector, and the index keeps its copies" {
  var volume = with_file(11, 10_000)
  volume.guard("/f")
  for places in data_places(volume, "/f")[..2] {
    place = places[each(0, 1)]
    volume.damage(each(Damage.dead_sector(place), :garbled_sector(place)))
  }

  volume.unguard("/f")
  expect volume.extra_copies() == 7 and block_at(edit volume, "/f").places.size == 2
  expect volume.read("/f") == contents_of(10_000)
}

test "a split takes no copies from data" {
  var volume = with_file(11, 10_000)
  volume.guard("/f")
  for n in 0..30 { volume.write(long_name(n), "") }
  expect twins_of(volume, "/f") == 10 and volume.extra_copies() == 17
}

test "a second copy is given whole or not at all, and leaves the top folder room for its own" {
  var volume = Volume.format(Disk(Geometry { surfaces: 2, tracks: 40, slots: 16 }), 20)
  volume.write("/f", contents_of(10_000))
  expect data_places(volume, "/f").all(places => places[0].surface == 0)

  // The file needs 11 sectors on the other surface, and the top folder needs one.
  room = each(1, 10, 11, 12)
  destroy_free(edit volume, surface: 1, leaving: room)
  volume.guard("/f")
  expect block_at(edit volume, "/").places.size == 2
  expect volume.extra_copies() == if room == 12 { 13 } else { 2 }
}

test "a large file's twins fill tracks that are far from its data" {
  var volume = Volume.format(Disk(Geometry { surfaces: 4, tracks: 2000, slots: 50 }), 500)
  volume.write("/f", contents_of(400 * 1024))
  volume.guard("/f")
  sectors = data_places(volume, "/f")
  expect sectors.all(places => (Int(places[1].track) - Int(places[0].track)).abs() >= 500)
  expect Set.of(sectors.map(places => (places[1].surface, places[1].track))).size <= 16
}

test "a large file's twins fill their tracks, wherever the disk is scratched" {
  (surfaces, first_track, width) = (each(2, 3), each(1, 400, 900), each(300, 600, 1099))
  var disk = Disk(Geometry { surfaces, tracks: 2000, slots: 50 })
  for surface in 1..surfaces {
    disk.damage(:scratch(Scratch { surface, first_track, last_track: first_track + width }))
  }

  var volume = Volume.format(disk, 500)
  volume.write("/f", contents_of(400 * 1024))
  volume.guard("/f")
  twins = data_places(volume, "/f").map(places => places[1])
  expect Set.of(twins.map(twin => (twin.surface, twin.track))).size <= 20
}

test "twins are far from their data even when most of the disk is full" {
  var volume = Volume.format(Disk(Geometry { surfaces: 2, tracks: 64, slots: 16 }), 100)
  volume.write("/filler", contents_of(volume.free_sectors() * each(0, 5, 7, 9) / 10 * 1024))
  volume.write("/f", contents_of(10_000))
  volume.guard("/f")
  for places in data_places(volume, "/f") {
    expect (Int(places[1].track) - Int(places[0].track)).abs() >= 16
  }
}

test "a replacement has a second copy if it can be paid for" {
  var volume = rebalanced_ledger(15)
  volume.write("/ledger", contents_of(10_240))
  expect volume.extra_copies() == 15 and volume.exposed().is_empty()

  volume.write("/ledger", contents_of(10_241))
  expect volume.describe("/ledger").is_guarded
  expect volume.exposed() == ["/ledger"] and volume.extra_copies() == 5

  volume.write("/ledger", contents_of(10_000))
  expect volume.extra_copies() == 15 and volume.exposed().is_empty()
}

test "unguarding keeps whichever copies are good" {
  var volume = rebalanced_ledger(15)
  for places in data_places(volume, "/ledger")[..2] {
    volume.damage(:dead_sector(places[each(0, 1)]))
  }

  volume.unguard("/ledger")
  expect volume.read("/ledger") == ledger
  expect volume.extra_copies() == 5 and volume.exposed().is_empty()
}

test "however a volume is damaged, giving or taking second copies loses no byte" (seed: u32) {
  set_time_limit(120s)
  var rng = random.new(seed), files = Files()
  var volume = battered(edit rng, edit files)
  before = files.map((path, file) => readable(volume, path, file.contents.size))
  for path in files.keys() {
    call: Call = [Call.guard(path), :unguard(path), :rebalance][rng.below(3)]
    expect try_call(edit volume, call) is none | some(:lost) | some(:full)
  }

  expect files.map((path, file) => readable(volume, path, file.contents.size)) == before
}
