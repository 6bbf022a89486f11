import random
import wornfs { Damage, Disk, Geometry, Loss, Place, Scratch, Volume }
import ./helpers/volumes {
  block_at, checked_blocks, contents_of, expect_balanced, large_shape, long_name, names_in,
  new_volume, remount,
}

// Every block has four copies. The files under /wide are empty, so they have no data to damage.
fn protected() -> Volume {
  var volume = new_volume(120)
  for path in ["/a", "/a/b", "/wide"] { volume.make_folder(path) }
  volume.write("/a/b/f", "hello")
  for n in 0..12 { volume.write("/wide/{long_name(n)}", "") }
  volume.rebalance()
  volume
}

type Harm = garbled | dead

fn harm(edit volume: Volume, kind: Harm, place: Place) {
  volume.damage(match kind {
    :garbled => :garbled_sector(place)
    :dead => :dead_sector(place)
  })
}

test "one good copy of each block is enough to mount, and the rest come back" {
  (kind, survivor) = (each(Harm.all), each(0..4))
  var volume = protected()
  blocks = volume.blocks()
  for block in blocks {
    for n, place in block.places {
      if n != survivor { harm(edit volume, kind, place) }
    }
  }

  remount(edit volume)
  expect volume.activity().copies_repaired == 3 * blocks.size
  expect volume.read("/a/b/f") == "hello".bytes and volume.scrub().is_empty()
  expect checked_blocks(edit volume).all(block => block.places.size == 4)
}

test "a read repairs the blocks on its path, even if it finds nothing" {
  (kind, survivor, name) = (each(Harm.all), each(0..4), each("f", "absent"))
  var volume = protected()
  on_path = volume.blocks().filter(block => "/a/b/{name}".starts_with(block.path))
  for block in on_path {
    for n, place in block.places {
      if n != survivor { harm(edit volume, kind, place) }
    }
  }

  if name == "f" {
    expect volume.read("/a/b/f") == "hello".bytes
  } else {
    expect volume.read("/a/b/absent") fails :missing
  }

  expect volume.activity().copies_repaired == 3 * on_path.size

  // Only what that read wrote is left.
  for block in on_path { volume.damage(:dead_sector(block.places[survivor])) }
  remount(edit volume)
  expect volume.read("/a/b/f") == "hello".bytes
}

test "no one scratch hides a block that has two copies" {
  damage: Damage = match each(0..3) {
    0 => :dead_surface(each(0..4))
    1 => :dead_track(each(0, 1, 2, 16, 17))
    else => :scratch(Scratch { surface: each(0..4), first_track: 0, last_track: 20 })
  }

  var volume = new_volume(30)
  volume.make_folder("/a")
  for n in 0..12 { volume.write("/a/{long_name(n)}", "") }
  volume.rebalance()
  volume.damage(damage)
  remount(edit volume)
  expect volume.scrub().is_empty() and volume.list("/a").size == 12

  volume.rebalance()
  expect_balanced(checked_blocks(edit volume))
}

test "damaged data is reported, and the rest of its file can still be read" {
  var volume = new_volume(8)
  contents = contents_of(3000)
  volume.write("/f", contents)
  for slot in 0..16 {
    for surface in 0..4 {
      place = Place(surface, 0, slot)
      if volume.disk().read(place) == contents[1024..2048] {
        harm(edit volume, each(Harm.all), place)
      }
    }
  }

  expect volume.read("/f") fails :damaged_data
  expect volume.scrub() == [Loss { path: "/f", kind: :file }]
  expect volume.read_part("/f", 2048, 9999) == contents[2048..]

  volume.write("/f", contents)
  expect volume.read("/f") == contents and volume.scrub().is_empty()
}

test "a file whose index is lost can be removed, and a scrub recovers its space" {
  var volume = new_volume(0)
  free = volume.free_sectors()
  volume.write("/f", contents_of(200_000))
  harm(edit volume, :garbled, volume.blocks()[each(2, 3)].places[0])
  expect volume.read("/f") fails :lost
  if each(false, true) { expect volume.scrub() == [Loss { path: "/f", kind: :file }] }

  volume.remove("/f")
  expect volume.scrub().is_empty() and volume.free_sectors() == free
}

test "a folder that has lost some names can be used again once they're forgotten" {
  var volume = protected()
  part = volume.blocks().filter(block => block.path == "/wide")[2]
  for place in part.places + block_at(edit volume, "/a").places { harm(edit volume, :dead, place) }
  expect volume.list(each("/wide", "/a")) fails :lost
  expect volume.read("/wide/{long_name(0)}").is_empty()
  if each(false, true) {
    expect volume.scrub()
      == [Loss { path: "/a", kind: :folder }, Loss { path: "/wide", kind: :part_of_folder }]
  }

  volume.forget_lost_names()
  remount(edit volume)
  expect volume.list("/a").is_empty() and volume.list("/wide").size == 12 - part.files
  expect volume.describe("/").files == 12 - part.files and volume.scrub().is_empty()
}

test "a volume whose top folder is lost can start again" {
  var volume = protected()
  for place in block_at(edit volume, "/").places { harm(edit volume, :garbled, place) }
  remount(edit volume)
  expect volume.scrub() == [Loss { path: "/", kind: :folder }]

  volume.forget_lost_names()
  volume.write("/f", "")
  expect names_in(edit volume, "/") == ["f"]
}

test "a full volume can forget its lost names once another file is removed" {
  var volume = Volume.format(Disk(Geometry { surfaces: 2, tracks: 20, slots: 8 }), 4), files = 0
  volume.make_folder("/stock")
  volume.rebalance()
  volume.make_folder("/new")
  loop {
    volume.write("/stock/{files}", "") catch :full { break }
    files += 1
  }

  places = block_at(edit volume, "/new").places
  expect files == 217 and places.size == 1
  harm(edit volume, :dead, places[0])
  expect volume.scrub() == [Loss { path: "/new", kind: :folder }]
  expect volume.forget_lost_names() fails :full
  expect volume.remove("/new") fails :lost

  volume.remove("/stock/0")
  volume.forget_lost_names()
  expect volume.list("/new").is_empty()
}

test "a read succeeds even if a dead copy can't be replaced" {
  var volume = protected()
  places = Set.of(volume.blocks().flat_map(block => copy block.places))
  for surface in 0..4 {
    for track in 0..32 {
      for slot in 0..16 {
        place = Place(surface, track, slot)
        if not places.has(place) or surface == 0 { volume.damage(:dead_sector(place)) }
      }
    }
  }

  remount(edit volume)
  expect volume.list("/wide").size == 12
  expect volume.make_folder("/new") fails :full
  expect volume.rebalance() fails :full
  expect names_in(edit volume, "/") == ["a", "wide"]
}

// Destroys the sectors that no block is on, either among those that are kept for anchors, which are
// the first slots of every other track, or among the rest.
fn leave_no_room(edit volume: Volume, for_anchors: Bool) {
  used = Set.of(volume.blocks().flat_map(block => copy block.places))
  for surface in 0..4 {
    for track in 0..32 {
      for slot in 0..16 {
        place = Place(surface, track, slot)
        is_for_anchors = track % 2 == 0 and slot < 2
        if is_for_anchors == for_anchors and not used.has(place) { harm(edit volume, :dead, place) }
      }
    }
  }
}

test "a rebalancing that has no room leaves the copies and their count as they were" {
  var volume = protected()
  contents = each("", "data")
  for path in ["/a/b/f", "/a/b/new"] { volume.write(path, contents) }
  for_anchors = each(true, false)
  leave_no_room(edit volume, for_anchors)
  (blocks, extra_copies, free) = (volume.blocks(), volume.extra_copies(), volume.free_sectors())
  expect volume.rebalance() fails :full
  expect volume.extra_copies() == extra_copies

  // Any free sector that it tried is now known to be dead.
  expect volume.free_sectors() == if for_anchors { free } else { 0 }
  expect volume.blocks() == blocks
}

test "a dead copy only counts as repaired once its replacement is committed" {
  var volume = protected()
  file = block_at(edit volume, "/a/b/f")
  leave_no_room(edit volume, for_anchors: true)
  harm(edit volume, :dead, file.places[0])
  harm(edit volume, :garbled, file.places[1])

  // The garbled copy is mended in place, which needs no commit.
  for _ in 0..2 {
    expect volume.read("/a/b/f") == "hello".bytes and volume.activity().copies_repaired == 1
  }

  expect block_at(edit volume, "/a/b/f") == file
}

test "a replacement that a power cut interrupts doesn't count as a repair" {
  var volume = protected()
  harm(edit volume, :dead, block_at(edit volume, "/a/b/f").places[0])
  volume.cut_power_after(each(0, 1, 13))
  expect volume.read("/a/b/f") fails :power_cut
  expect volume.activity().copies_repaired == 0
}

test "writing a lost block off gives back its copies and its sectors at once" {
  var volume = protected()
  (extra_copies, free) = (volume.extra_copies(), volume.free_sectors())
  for place in block_at(edit volume, "/a/b").places { harm(edit volume, :garbled, place) }

  // A read doesn't write it off, since only a survey can tell what was under it.
  expect volume.read("/a/b/f") fails :lost
  expect volume.extra_copies() == extra_copies and volume.describe("/").files == 13

  // Two blocks and a sector of data go, and so does the room that was kept for rewriting the
  // folder.
  expect volume.scrub() == [Loss { path: "/a/b", kind: :folder }]
  for _ in 0..2 {
    expect volume.extra_copies() == extra_copies - 6 and volume.free_sectors() == free + 4
    remount(edit volume)
  }
}

test "the parts of a file on either side of a lost index block can be read" {
  var volume = new_volume(0)
  part = 127 * 1024
  contents = contents_of(3 * part)
  volume.write("/f", contents)
  middle = volume.blocks().filter(block => block.path == "/f")[2]
  harm(edit volume, :dead, middle.places[0])
  expect volume.read_part("/f", 0, part) == contents[..part]
  expect volume.read_part("/f", 2 * part, part) == contents[2 * part..]
  expect volume.read_part("/f", each(part, 2 * part - 1), 1) fails :lost
}

test "giving up on a lost folder doesn't count as repairing it" {
  var volume = protected()
  for place in block_at(edit volume, "/a").places { harm(edit volume, :dead, place) }
  volume.forget_lost_names()
  expect volume.activity().copies_repaired == 0
}

test "every walk counts as repaired just the damaged copies of the blocks it saved" (seed: u32) {
  var volume = protected(), rng = random.new(seed), damaged = 0
  lost = ["/", "/a", "/a/b", "/a/b/f", "/nothing"][rng.below(5)]
  for block in volume.blocks() {
    is_gone = block.role is not :anchor and block.path.starts_with(lost)
    count = if is_gone { 4 } else { rng.below(4) }
    for place in block.places[..count] { harm(edit volume, Harm.all[rng.below(2)], place) }
    if not is_gone { damaged += count }
  }

  match rng.below(4) {
    0 => remount(edit volume)
    1 => _ = volume.scrub()
    2 => volume.rebalance()
    else => volume.forget_lost_names()
  }

  expect volume.activity().copies_repaired == damaged
}

test "a scrub reports no loss if the anchor's copies die while the volume is mounted" {
  var volume = protected()
  for place in volume.blocks()[0].places { harm(edit volume, :dead, place) }
  expect volume.scrub().is_empty()
}

test "a scratch whose tracks are in falling order does nothing" {
  var volume = Volume.format(Disk(large_shape), 32)
  image = volume.disk().to_image()
  volume.damage(:scratch(Scratch { surface: 0, first_track: 50, last_track: 0 }))
  expect volume.disk().to_image() == image
}
