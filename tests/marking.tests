// Guarding and unguarding, as far as they concern a file's mark and its index.
import wornfs { Disk, Geometry, Volume }
import ./helpers/volumes { contents_of, new_volume, remount }

// One block indexes 85 sectors of a guarded file, and 127 of any other.
const guarded_block = 85 * 1024
const plain_block = 127 * 1024

fn index_copies(edit volume: Volume) -> List<Int> {
  volume.blocks().filter(block => block.role is :file).map(block => block.places.size)
}

test "the mark survives moves, replacement, rebalancing and mounting, but not removal" {
  var volume = new_volume(each(0, 20))
  volume.make_folder("/a")
  for path in ["/f", "/g"] { volume.write(path, "old") }
  volume.guard("/f")
  expect volume.list("/").map(entry => entry.is_guarded) == [false, true, false]

  volume.move("/f", "/a/f")
  contents = contents_of(each(0, 10, 200_000))
  volume.write("/a/f", contents)
  volume.rebalance()
  remount(edit volume)
  expect volume.describe("/a/f").is_guarded and volume.read("/a/f") == contents

  if each(true, false) { volume.remove("/a/f") } else { volume.unguard("/a/f") }
  volume.write("/a/f", "new")
  expect not volume.describe("/a/f").is_guarded
}

test "guarding and unguarding fail as reading does" {
  var volume = new_volume(8)
  volume.write("/f", "")
  expect volume.guard("/") fails :not_a_file
  expect volume.guard("/nothing") fails :missing
  expect volume.guard("/f/g") fails :not_a_folder
  expect volume.guard("/..") fails :bad_path

  expect volume.unguard("/") fails :not_a_file
  expect volume.unguard("/nothing") fails :missing
  expect volume.unguard("/f/g") fails :not_a_folder
  expect volume.unguard("/..") fails :bad_path
}

test "repeating either call writes nothing" {
  var volume = new_volume(8)
  for path in ["/f", "/g"] { volume.write(path, contents_of(5000)) }
  volume.guard("/f")
  volume.cut_power_after(0)
  expect volume.guard("/f") succeeds
  expect volume.unguard("/g") succeeds
}

test "a guarded file's index may be larger, and unguarding gives that room back" {
  // On this disk a block holds 12 links.
  (size, plain, guarded) = each(
    (0, 1, 1),
    (guarded_block, 1, 1),
    (guarded_block + 1, 1, 3),
    (plain_block + 1, 3, 3),
    (12 * guarded_block, 10, 13),
    (12 * plain_block + 1, 16, 21),
  )

  var volume = Volume.format(Disk(Geometry { surfaces: 16, tracks: 16, slots: 12 }), 0)
  contents = contents_of(size)
  volume.write("/f", contents)
  free = volume.free_sectors()
  volume.guard("/f")
  expect index_copies(edit volume).size == guarded and volume.read("/f") == contents

  volume.unguard("/f")
  expect volume.free_sectors() == free
  expect index_copies(edit volume).size == plain and volume.read("/f") == contents
}

test "a new index takes over the old one's numbers of copies" {
  var volume = new_volume(15)
  volume.write("/f", contents_of(200_000))
  volume.rebalance()
  volume.guard("/f")
  expect index_copies(edit volume) == [4, 1, 4, 4]

  volume.unguard("/f")
  expect index_copies(edit volume) == [4, 4, 4] and volume.extra_copies() == 15
}

test "a file that has lost part of its index is marked and unmarked, and loses nothing more" {
  var volume = new_volume(0)
  free = volume.free_sectors()
  contents = contents_of(3 * plain_block)
  volume.write("/f", contents)
  volume.damage(:dead_sector(volume.blocks()[4].places[0]))
  if each(true, false) { remount(edit volume) }

  for is_guarded in [true, false] {
    if is_guarded { volume.guard("/f") } else { volume.unguard("/f") }
    expect volume.describe("/f").is_guarded == is_guarded
    expect volume.read_part("/f", 0, plain_block) == contents[..plain_block]
    expect volume.read_part("/f", 2 * plain_block, plain_block) == contents[2 * plain_block..]
    expect volume.read_part("/f", plain_block, 1) fails :lost
    expect volume.scrub().size == 1
  }

  volume.remove("/f")
  expect volume.free_sectors() == free - 1
}

test "a file whose whole index is lost keeps its mark, and can have it changed" {
  var volume = new_volume(0)
  volume.write("/f", contents_of(each(0, 5000, 200_000)))
  volume.guard("/f")
  volume.damage(:garbled_sector(volume.blocks()[2].places[0]))
  if each(true, false) { remount(edit volume) }
  expect volume.describe("/f").is_guarded

  volume.unguard("/f")
  expect not volume.describe("/f").is_guarded
  volume.guard("/f")
  remount(edit volume)
  expect volume.read("/f") fails :lost
  volume.write("/f", "new")
  expect volume.describe("/f").is_guarded
}
