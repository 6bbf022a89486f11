import wornfs { Disk, Geometry, Volume }
import ./helpers/volumes { contents_of, long_name, names_in, new_volume }

// One block indexes 127 sectors.
const one_block = 127 * 1024

test "a file reads back, and gives its space back" {
  contents = contents_of(each(0, 1, 1023, 1024, 1025, one_block, one_block + 1, 3 * one_block))
  var volume = new_volume(8)
  free = volume.free_sectors()
  volume.write("/f", contents)
  expect volume.read("/f") == contents and volume.describe("/f").bytes == contents.size

  volume.remove("/f")
  expect volume.free_sectors() == free
  expect volume.read("/f") fails :missing
}

test "any part of a file with three levels of index can be read" {
  // On this disk a block holds 12 links.
  var volume = Volume.format(Disk(Geometry { surfaces: 16, tracks: 16, slots: 12 }), 0)
  contents = contents_of(12 * one_block + 5000)
  volume.write("/f", contents)
  expect volume.read("/f") == contents

  for offset in [0, 1, 1024, one_block - 1, one_block, 12 * one_block - 3, contents.size, 1 << 56] {
    for size in [0, 1, 1024, 6000, one_block + 2] {
      expect volume.read_part("/f", offset, size)
        == contents[min(offset, contents.size)..min(offset + size, contents.size)]
    }
  }
}

test "writing replaces a file, but not a folder" {
  var volume = new_volume(8)
  volume.make_folder("/a")
  volume.write("/a/f", contents_of(5000))
  volume.write("/a/f", "new")
  expect volume.read("/a/f") == "new".bytes and volume.describe("/").files == 1
  expect volume.write(each("/a", "/"), "x") fails :not_a_file
  expect volume.read("/a") fails :not_a_file
  expect volume.write("/a/f/g", "x") fails :not_a_folder
  expect volume.list("/a/f") fails :not_a_folder
}

test "a folder counts the files at every depth under it" {
  var volume = new_volume(8)
  volume.make_folder("/a")
  volume.make_folder("/a/b")
  for n in 0..30 { volume.write("/a/b/{long_name(n)}", "") }
  volume.write("/a/f", "")
  volume.remove("/a/b/{long_name(7)}")
  expect volume.list("/a").map(entry => Int(entry.files)) == [29, 1]
  expect volume.describe("/").files == 30
}

test "a write that doesn't fit changes nothing, and a full volume can be emptied" {
  var volume = new_volume(8)
  volume.write("/kept", "old")
  free = volume.free_sectors()
  expect volume.write("/kept", contents_of((free + each(0, 1)) * 1024)) fails :full
  expect volume.read("/kept") == "old".bytes and volume.free_sectors() == free

  volume.write("/big", contents_of((free - 100) * 1024))
  for n in 0..100 {
    volume.write(long_name(n), "x") catch :full { break }
  }

  expect volume.free_sectors() < 10
  for name in names_in(edit volume, "/") { volume.remove(name) }

  // The anchor gave two copies to the halves of splits, and those need room outside its own zone.
  expect volume.blocks()[0].places.size == 2 and volume.free_sectors() == free
  volume.rebalance()
  expect volume.free_sectors() == free + 2
}

test "a file can take the very last free sector" {
  var volume = new_volume(8)
  volume.write("/big", contents_of((volume.free_sectors() - 100) * 1024))

  // One sector is for its index.
  volume.write("/last", contents_of((volume.free_sectors() - 1) * 1024))
  expect volume.free_sectors() == 0
  expect volume.write("/more", "") fails :full
}

test "replacing a file needs room for the new contents beside the old" {
  var volume = new_volume(8)
  volume.write("/big", contents_of((volume.free_sectors() - 100) * 1024))
  free = volume.free_sectors()
  expect volume.write("/big", contents_of((free + 1) * 1024)) fails :full
  expect volume.write("/big", contents_of(free * 1024)) succeeds
}
