// The owner's cases for changing the allowance, and the calls that they leave open.
import crc
import wornfs { Volume }
import ./helpers/ledger { ledger, note, photo, rebalanced_ledger }
import ./helpers/power { cut_at_each_write }
import ./helpers/volumes { contents_of, remount, remounted }

// The checksum is that of the image which the program wrote while the allowance was fixed.
fn older_ledger() -> Volume {
  disk = rebalanced_ledger(14).unmount()
  expect crc.crc32c(0, disk.to_image()) == 3_977_405_422
  Volume.mount(disk)
}

test "case 1: a raise is spent at the next rebalancing" {
  var volume = if each(true, false) { rebalanced_ledger(14) } else { older_ledger() }
  expect volume.extra_copies() == 14 and volume.free_sectors() == 12_592
  expect volume.exposed() == ["/ledger"]

  volume.set_allowance(15)
  expect volume.extra_copies() == 14 and volume.free_sectors() == 12_590
  expect volume.exposed() == ["/ledger"]

  volume.rebalance()
  expect volume.extra_copies() == 15 and volume.exposed().is_empty()
}

test "case 2: a replacement draws on an allowance that was raised from nothing" {
  var volume = rebalanced_ledger(0)
  volume.set_allowance(500)
  expect volume.extra_copies() == 0 and volume.free_sectors() == 11_617

  volume.write("/note", contents_of(100, seed: 4))
  expect volume.extra_copies() == 2 and volume.exposed() == ["/ledger", "/note"]

  volume.rebalance()
  expect volume.extra_copies() == 26 and volume.exposed().is_empty()
}

test "case 3: lowering gives sectors back, and a guard is held to the new allowance" {
  var volume = rebalanced_ledger(500)
  expect volume.extra_copies() == 26 and volume.free_sectors() == 11_620
  volume.set_allowance(500)
  expect volume.extra_copies() == 26 and volume.free_sectors() == 11_620

  volume.set_allowance(40)
  expect volume.extra_copies() == 26 and volume.free_sectors() == 12_540
  expect volume.exposed().is_empty()

  if each(true, false) { remount(edit volume) }
  expect volume.allowance() == 40
  volume.write("/big", contents_of(20_480))
  volume.guard("/big")
  expect volume.extra_copies() == 26 and volume.exposed() == ["/big"]
}

test "case 4: a raise may take every free sector, and a full volume can lower it again" {
  var volume = rebalanced_ledger(15)
  expect volume.free_sectors() == 12_588
  expect volume.set_allowance(each(6310, 20_000, 1 << 56)) fails :full
  expect volume.allowance() == 15

  volume.set_allowance(6309)
  expect volume.free_sectors() == 0
  expect volume.make_folder("/new") fails :full

  volume.set_allowance(100)
  expect volume.free_sectors() == 12_418
  expect volume.make_folder("/new") succeeds
}

test "case 5: a volume that a raise has filled can rebalance, unguard and remove" {
  var volume = rebalanced_ledger(15)
  volume.set_allowance(6309)
  volume.rebalance()
  expect volume.extra_copies() == 26
  expect volume.unguard("/ledger") succeeds
  expect volume.remove("/photo") succeeds
}

test "case 6: a dead surface's sectors can't pay for a raise" {
  var volume = rebalanced_ledger(15)
  volume.damage(:dead_surface(each(0..4)))
  remount(edit volume)
  expect volume.set_allowance(5000) fails :full
  expect volume.allowance() == 15
  expect volume.set_allowance(4000) succeeds
  expect volume.read("/ledger") == ledger and volume.read("/note") == note
}

test "case 7: a power cut leaves the old allowance or the new" {
  var found = List<Int>()
  for cut in cut_at_each_write(rebalanced_ledger(14), (edit trial) => trial.set_allowance(15)) {
    var volume = remounted(cut)
    found.push(volume.allowance())
    expect volume.extra_copies() == 14
    expect volume.read("/ledger") == ledger and volume.read("/note") == note
    expect volume.read("/photo") == photo
  }

  found.dedup()
  expect found == [14, 15]
}

test "the allowance can be lowered to the copies in use, and no further" {
  var volume = rebalanced_ledger(500)
  image = volume.disk().to_image()
  expect volume.set_allowance(each(0, 25)) fails :allowance_in_use
  expect volume.allowance() == 500 and volume.disk().to_image() == image

  volume.set_allowance(26)
  remount(edit volume)
  expect volume.allowance() == 26 and volume.extra_copies() == 26
}

test "an allowance that was never spent can go back to nothing" {
  var volume = rebalanced_ledger(0)
  free = volume.free_sectors()
  for allowance in [500, 0] { volume.set_allowance(allowance) }
  remount(edit volume)
  expect volume.allowance() == 0 and volume.free_sectors() == free
}

test "asking for the same allowance writes nothing, even on a full and damaged disk" {
  var volume = rebalanced_ledger(15)
  volume.set_allowance(6309)
  volume.damage(:dead_surface(each(0..4)))
  image = volume.disk().to_image()
  volume.set_allowance(6309)
  expect volume.disk().to_image() == image and volume.extra_copies() == 15
}

test "after a power cut, asking for the old allowance doesn't pretend that it's on the disk" {
  var volume = rebalanced_ledger(14)
  volume.cut_power_after(1)
  expect volume.set_allowance(15) fails :power_cut
  expect volume.set_allowance(14) fails :power_cut
  remount(edit volume)
  expect volume.allowance() == 15
}
