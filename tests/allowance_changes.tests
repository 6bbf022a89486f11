// Where copies go when the allowance is changed, and afterward.
import wornfs { Disk, Geometry, Place, Scratch, Volume }
import /core/space { anchor_places }
import ./helpers/volumes {
  contents_of, large_shape, long_name, new_volume, remount, shape, stored_on,
}

fn anchor_copies(volume: Volume) -> List<Place> { copy stored_on(volume.disk())[0].good }

test "a split draws on the new allowance" {
  // The anchor and the top folder take six sectors.
  (was, now, copies): (Size, Size, [Int; 3]) = each((6, 12, [4, 4, 4]), (12, 6, [3, 2, 2]))
  var volume = new_volume(was)
  volume.set_allowance(now)
  for n in 0..5 { volume.write(long_name(n), "") }
  folder = volume.blocks().filter(block => block.role is :folder)
  expect folder.map(block => block.places.size) == copies
}

test "a disk that's filled after a raise still has room for distant copies" {
  geometry = Geometry { surfaces: 2, tracks: 100, slots: 16 }
  var volume = Volume.format(Disk(geometry), 0)
  volume.set_allowance(600)
  for n in 0..400 { volume.write("/{n}", "") }
  volume.write("/big", contents_of((volume.free_sectors() - 20) * 1024))
  volume.rebalance()
  for block in volume.blocks() {
    expect block.places is [a, b] and (Int(a.track) - Int(b.track)).abs() >= geometry.tracks / 4
  }
}

test "the anchor keeps its copy on a surface that has one track left" {
  var volume = new_volume(6)
  last = anchor_copies(volume)[each(0..4)]
  for track in 0..shape.tracks {
    if track == last.track { continue }
    volume.damage(:scratch(Scratch {
      surface: last.surface,
      first_track: track,
      last_track: track,
    }))
  }

  for allowance in [7, 6] {
    volume.set_allowance(allowance)
    expect anchor_copies(volume).size == 4
  }
}

test "a change that would cost the anchor a working copy is refused" {
  var volume = new_volume(10)
  before = anchor_copies(volume)
  for place in anchor_places(shape) {
    if place.surface == 0 and not before.has(place) { volume.damage(:dead_sector(place)) }
  }

  expect volume.set_allowance(each(6, 11)) fails :full
  expect anchor_copies(volume) == before and volume.extra_copies() == 6
  volume.make_folder("/new")
  remount(edit volume)
  expect volume.allowance() == 10
}

test "the anchor's dead copy is replaced if there's room, and is otherwise given up" {
  var volume = new_volume(6)
  dead = anchor_copies(volume)[each(0..4)]
  has_room = each(true, false)
  volume.damage(if has_room { :dead_sector(dead) } else { :dead_surface(dead.surface) })
  volume.set_allowance(7)
  expect (anchor_copies(volume).size, volume.extra_copies(), volume.activity().copies_repaired)
    == if has_room { (4, 6, 1) } else { (3, 5, 0) }
}

test "after a power cut in the change, one surface is still enough" {
  var volume = Volume.format(Disk(Geometry { surfaces: 3, tracks: 8, slots: 8 }), 6)
  volume.write("/kept", "")
  volume.rebalance()
  volume.cut_power_after(each(0..6))
  expect volume.set_allowance(7) fails :power_cut

  survivor = each(0..3)
  for surface in 0..3 {
    if surface != survivor { volume.damage(:dead_surface(surface)) }
  }

  remount(edit volume)
  expect volume.allowance() is 6 | 7 and volume.read("/kept").is_empty()
}

test "README.md's way of raising the allowance makes a disk's guarded records safe" {
  set_time_limit(120s)
  var volume = Volume.format(Disk(large_shape), 500)
  for n in 0..3000 { volume.write("/record {n}", "record {n}") }
  for n in 0..400 { volume.guard("/record {n}") }
  volume.rebalance()
  expect volume.exposed().size > 200

  var needed = 0
  for path in volume.exposed() { needed += volume.describe(path).bytes.ceil_div(1000) + 1 }
  volume.set_allowance(volume.allowance() + needed)
  volume.rebalance()
  expect volume.exposed().is_empty()
}
