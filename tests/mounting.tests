import wornfs { Disk, Geometry, Volume }
import ./helpers/volumes { contents_of, long_name, new_volume, remount, shape }

test "a volume is mounted with its files and its free space" {
  var volume = new_volume(8)
  volume.make_folder("/a")
  for n in 0..30 { volume.write("/a/{long_name(n)}", contents_of(100 * n, n)) }
  volume.write("/big", contents_of(200_000))
  free = volume.free_sectors()

  remount(edit volume)
  expect volume.free_sectors() == free and volume.activity().blocks_written == 0
  volume.write("/more", contents_of(50_000))
  for n in 0..30 {
    expect volume.read("/a/{long_name(n)}") == contents_of(100 * n, n)
  }

  expect volume.read("/big") == contents_of(200_000)
}

test "a blank disk has no volume" { expect Volume.mount(Disk(shape)) fails :no_volume }

test "the last owner's volume doesn't come back after formatting" {
  var volume = new_volume(8)
  for n in 0..9 { volume.write("/secret {n}", "x") }
  volume = Volume.format(volume.unmount(), 3)
  remount(edit volume)
  expect volume.list("/").is_empty() and volume.allowance() == 3
}

test "each block is described with its path and its importance" {
  var volume = new_volume(0)
  volume.make_folder("/a")
  for path in ["/a/x", "/a/y", "/z"] { volume.write(path, "") }
  expect volume.blocks().map(block => "{block.role} {block.path} {block.files}")
    == ["anchor / 3", "folder / 3", "folder /a 2", "file /z 1", "file /a/x 1", "file /a/y 1"]
}

test "a lost folder's files stop counting, and the others are still there" {
  var volume = new_volume(0)
  volume.make_folder("/a")
  for path in ["/a/x", "/a/y", "/z"] { volume.write(path, path) }
  volume.damage(:garbled_sector(volume.blocks()[2].places[0]))
  expect volume.read("/a/x") fails :lost

  remount(edit volume)
  expect volume.read("/a/x") fails :lost
  expect volume.read("/z") == "/z".bytes and volume.describe("/").files == 1
}

test "any one copy of the anchor is enough to mount, whatever the disk's shape" {
  (surfaces, tracks) = each((2, 9), (3, 17), (5, 100), (16, 16), (16, 1000))
  var start = Volume.format(Disk(Geometry { surfaces, tracks, slots: 6 }), 2 * (surfaces - 1))
  start.write("/f", "hello")
  places = start.blocks()[0].places
  expect places.size == surfaces

  for survivor in places {
    var volume = copy start
    for place in places {
      if place != survivor { volume.damage(:dead_sector(place)) }
    }

    remount(edit volume)
    expect volume.read("/f") == "hello".bytes
  }
}
