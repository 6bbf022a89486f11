// Disks that earlier versions of the package wrote.
import crc
import random
import wornfs { Disk, Volume }
import /core/anchor { Anchor, find_newest }
import ./helpers/crowded { crowded }
import ./helpers/volumes { contents_of, expect_balanced, large_shape, new_volume, remount }

// The checksum is that of the image which the program wrote before it had guarded files.
fn older_disk() -> Disk {
  var volume = Volume.format(Disk(large_shape), 500)
  volume.write("/ledger", contents_of(200_000))
  volume.rebalance()
  disk = volume.unmount()
  expect crc.crc32c(0, disk.to_image()) == 1_729_545_040
  disk
}

test "a file on an older disk is guarded, and survives one surface after another" {
  var volume = Volume.mount(older_disk())
  expect not volume.describe("/ledger").is_guarded
  volume.guard("/ledger")
  expect volume.exposed().is_empty()

  first = each(0..4)
  volume.damage(:dead_surface(first))
  remount(edit volume)
  expect volume.read("/ledger") == contents_of(200_000) and volume.exposed().is_empty()

  volume.damage(:dead_surface((first + each(1..4)) % 4))
  remount(edit volume)
  expect volume.read("/ledger") == contents_of(200_000)
}

// Returns the volume with an anchor such as older versions wrote, which doesn't tell of changes.
fn as_older(volume: Volume) -> Volume {
  var disk = copy volume.disk()
  anchor = Anchor { ..find_newest(disk) else panic("it has a volume"), is_changed: false }
  for place in anchor.copies.all() { disk.write(place, anchor.to_sector(disk.geometry)) }
  Volume.mount(disk)
}

test "an older disk is balanced by a rebalancing, and is no worse off if it already was" (
  seed: u32,
) {
  set_time_limit(120s)
  var rng = random.new(seed), paths = List<Text>()
  var newer = crowded(edit rng, 2 + seed % 3, edit paths)
  if rng.below(3) > 0 { newer.rebalance() }
  for path in paths.first_items(rng.below(8)) {
    if rng.below(2) == 0 {
      newer.remove(path)
    } else {
      newer.guard(path) catch :full {}
    }
  }

  var volume = as_older(newer)
  ranked = volume.blocks().sorted_by(block => (block.files, block.places.size))
  exposed = Set.of(volume.exposed())
  volume.rebalance()
  expect_balanced(volume.blocks())
  if ranked.map(block => block.places.size).is_sorted() {
    expect volume.extra_copies() >= newer.extra_copies()
    expect exposed.has_all(Set.of(volume.exposed()))
  }
}

test "an older disk that's balanced and undamaged counts as unchanged, even if it isn't" {
  var newer = new_volume(13)
  newer.write("/large", contents_of(10_000))
  newer.write("/small", contents_of(100))
  newer.guard("/large")
  newer.rebalance()
  newer.guard("/small")

  // The checksum is that of the image which the program wrote before its anchor told of changes.
  var volume = as_older(newer)
  expect crc.crc32c(0, volume.disk().to_image()) == 655_267_644
  volume.rebalance()
  expect volume.exposed() == ["/small"]

  volume.make_folder("/new")
  volume.rebalance()
  expect volume.exposed() == ["/large"]
}
