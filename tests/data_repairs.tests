// Damage to the data of a file that has a second copy.
import wornfs { Damage, Disk, Geometry, Loss, Volume }
import ./helpers/ledger { ledger, rebalanced_ledger }
import ./helpers/volumes {
  contents_of, data_places, destroy_free, new_volume, remount, stored_on, twins_of,
}

fn guarded(take volume: Volume, bytes: Size) -> Volume {
  volume.write("/f", contents_of(bytes))
  volume.guard("/f")
  volume
}

fn is_all_good(volume: Volume) -> Bool {
  stored_on(volume.disk()).all(item => item.good == item.places and item.good.size >= 2)
}

test "a read or a scrub repairs either copy of a sector, and counts it" {
  var volume = guarded(new_volume(206), 200_000)
  sectors = data_places(volume, "/f")
  for places in [sectors[0], sectors[195]] {
    place = places[each(0, 1)]
    volume.damage(each(Damage.dead_sector(place), :garbled_sector(place)))
  }

  if each(true, false) {
    expect volume.read("/f") == contents_of(200_000)
  } else {
    expect volume.scrub().is_empty()
  }

  expect volume.activity().copies_repaired == 2 and volume.extra_copies() == 206
  expect is_all_good(volume)
}

test "a read checks only the sectors that it reads, and a mount checks none" {
  var volume = guarded(new_volume(17), 10_000)
  twin = data_places(volume, "/f")[0][1]
  volume.damage(each(Damage.dead_sector(twin), :garbled_sector(twin)))
  remount(edit volume)
  _ = volume.read_part("/f", 1024, 10_000)
  expect volume.activity().copies_repaired == 0
  _ = volume.read_part("/f", 1023, 1)
  expect volume.activity().copies_repaired == 1
}

test "a sector with no good copy doesn't stop the repair of the others" {
  var volume = guarded(new_volume(17), 10_000)
  sectors = data_places(volume, "/f")
  for place in [sectors[0][0], sectors[1][0], sectors[1][1], sectors[2][1]] {
    volume.damage(:dead_sector(place))
  }

  expect volume.read("/f") fails :damaged_data
  expect volume.activity().copies_repaired == 1
  expect volume.scrub() == [Loss { path: "/f", kind: :file }]
  expect volume.activity().copies_repaired == 2 and volume.extra_copies() == 17
}

fn guarded_on_two_surfaces() -> Volume {
  guarded(Volume.format(Disk(Geometry { surfaces: 2, tracks: 40, slots: 16 }), 20), 10_000)
}

test "a dead copy that has no room goes back to the allowance, and blocks get room first" {
  var volume = guarded_on_two_surfaces()
  for places in data_places(volume, "/f")[..5] { volume.damage(:dead_sector(places[1])) }

  // The top folder and the index each need one of these sectors.
  replaced = each(0, 3, 5)
  destroy_free(edit volume, surface: 1, leaving: 2 + replaced)
  if each(true, false) {
    expect volume.read("/f") == contents_of(10_000)
  } else {
    expect volume.scrub().is_empty()
  }

  expect volume.activity().copies_repaired == replaced and twins_of(volume, "/f") == 5 + replaced
  expect volume.extra_copies() == 8 + replaced
  expect volume.blocks().all(block => block.places.size == 2)
}

test "a read gives up the repair of its data if that would cost a block a working copy" {
  var volume = guarded_on_two_surfaces()
  volume.damage(:dead_sector(data_places(volume, "/f")[0][0]))
  destroy_free(edit volume, surface: 1, leaving: each(0, 1))
  before = stored_on(volume.disk())
  expect volume.read("/f") == contents_of(10_000)
  expect stored_on(volume.disk()) == before
  expect volume.activity().copies_repaired == 0 and volume.extra_copies() == 13
}

test "one good copy of each sector is enough" {
  var volume = rebalanced_ledger(15)
  sectors = data_places(volume, "/ledger")
  volume.damage(:garbled_sector(sectors[0][each(0, 1)]))
  volume.damage(:dead_sector(sectors[9][each(0, 1)]))
  expect volume.read("/ledger") == ledger and volume.activity().copies_repaired == 2
  expect volume.extra_copies() == 15 and volume.exposed().is_empty()

  for place in sectors[0] { volume.damage(:dead_sector(place)) }
  expect volume.read("/ledger") fails :damaged_data
  expect volume.read_part("/ledger", 1024, 10_000) == ledger[1024..]
  expect volume.scrub() == [Loss { path: "/ledger", kind: :file }]
  expect volume.exposed() == ["/ledger"]
}
