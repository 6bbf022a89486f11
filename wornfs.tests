// A mount that fails doesn't give its disk back, so these tests look at one from the inside.
import ./core/anchor { find_newest, read_anchor }
import ./core/space { anchor_places }
import ./core/store { Store }
import ./core/tree { Tree }
import ./tests/helpers/power { cut_at_each_write }

const shape = Geometry { surfaces: 3, tracks: 8, slots: 8 }

// Returns the disk after a power cut at each write of a move. Every block has three copies.
fn disks_after_cut_moves() -> List<Disk> {
  var start = Volume.format(Disk(shape), 6)
  start.write("/old", "")
  start.rebalance()
  cuts = cut_at_each_write(start, (edit volume) => volume.move("/old", "/new"))

  // It writes the top folder, writes the new anchor and erases the old one.
  expect cuts.size == 9
  cuts.map(cut => cut.unmount())
}

// Returns the disk after a power cut at each write of a mount.
fn disks_after_cut_mounts(start: Disk) -> List<Disk> {
  tree = Tree(Store(start, find_newest(start) else panic("it has a volume")))
  cuts = cut_at_each_write(Volume { tree }, (edit volume) => recover(edit volume.tree))
  cuts.map(cut => cut.unmount())
}

// Mounts a disk that should have lost nothing, and returns the name of its one file.
fn name_on(take worn: Disk) -> Text {
  var volume = Volume.mount(worn)
  entries = volume.list("/")
  expect volume.scrub().is_empty() and entries.size == 1
  entries[0].name
}

test "a mount leaves every copy of the newest anchor, and no older one" {
  for cut in disks_after_cut_moves() {
    var volume = Volume.mount(cut)
    found = anchor_places(shape).filter(place => read_anchor(volume.disk(), place) is not none)
    expect found.size == 3 and Set.of(found) == Set.of(volume.blocks()[0].places)
  }
}

test "after a power cut in a change and another in the mount, one surface is still enough" {
  survivor = each(0..3)
  cut_twice = disks_after_cut_moves().flat_map(disks_after_cut_mounts)
  expect cut_twice.size == 12
  for cut in cut_twice {
    var worn = copy cut
    for surface in 0..3 {
      if surface != survivor { worn.damage(:dead_surface(surface)) }
    }

    expect name_on(worn) is "old" | "new"
  }
}

test "a power cut at any of a mount's repairs changes no file" {
  for cut in disks_after_cut_moves() {
    var worn = copy cut, healthy = Volume.mount(cut)
    for block in healthy.blocks() {
      worn.damage(:garbled_sector(block.places[1]))
      worn.damage(:dead_sector(block.places[2]))
    }

    // Each of the three blocks is mended in one place, and copied to another.
    interrupted = disks_after_cut_mounts(worn)
    expect interrupted.size >= 6
    for again in interrupted { expect name_on(again) == name_on(cut) }

    worn.cut_power_after(interrupted.size - 1)
    expect Volume.mount(worn) fails :power_cut
  }
}

type Forgery = allowance_too_large | root_is_a_file | copy_off_the_disk

test "an intact anchor that couldn't have been written to the disk is refused" {
  var forged = Volume.format(Disk(shape), 0).unmount()
  var anchor = find_newest(forged) else panic("it was just formatted")
  match each(Forgery.all) {
    :allowance_too_large => anchor.allowance = shape.sectors() + 1
    :root_is_a_file => anchor.root.kind = :chunks
    :copy_off_the_disk => anchor.copies.add(Place(3, 8, 0))
  }

  forged.write(anchor.copies.all()[0], anchor.to_sector(shape))
  expect Volume.mount(forged) fails :corrupt
}
