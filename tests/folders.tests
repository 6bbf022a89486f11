import random
import wornfs { Disk, Geometry, Volume }
import ./helpers/volumes { long_name, names_in, new_volume, shape }

test "folders are made, listed in order and removed" {
  var volume = new_volume(8)
  for path in ["/stock", "/donors", "stock/laptops/", "/stock//étagères"] {
    volume.make_folder(path)
  }

  expect names_in(edit volume, "/") == ["donors", "stock"]
  expect names_in(edit volume, "/stock") == ["laptops", "étagères"]

  volume.remove("/stock/laptops")
  expect names_in(edit volume, "/stock") == ["étagères"]
}

test "a refused call says why" {
  var volume = new_volume(8)
  volume.make_folder("/a")
  volume.make_folder("/a/{"n".repeat(255)}")
  expect volume.make_folder(each("/a", "/", "")) fails :exists
  expect volume.make_folder("/b/c") fails :missing
  expect volume.make_folder(each("/a/..", "/./a", "n".repeat(256))) fails :bad_path
  expect volume.list("/b") fails :missing
  expect volume.remove("/b") fails :missing
  expect volume.remove("/a") fails :not_empty
  expect volume.remove("/") fails :is_root
}

test "a disk that's too small for its allowance isn't formatted" {
  expect Volume.format(Disk(shape), each(1000, 1 << 56)) fails :full
  expect Volume.format(Disk(Geometry { surfaces: 1, tracks: 1, slots: 1 }), 0) fails :full
}

test "a large folder stays in order as it grows and shrinks, and gives its space back" (seed: u8) {
  var volume = new_volume(8), rng = random.new(seed), present = Set<Text>()
  free = volume.free_sectors()
  for _ in 0..200 {
    name = long_name(rng.below(60))
    if present.swap_remove(name) {
      volume.remove(name)
    } else {
      volume.make_folder(name)
      present.add(name)
    }
  }

  expect names_in(edit volume, "/") == present.keys().sorted()
  for name in present { volume.remove(name) }
  expect volume.list("/").is_empty() and volume.free_sectors() == free
}

test "names can be added below a folder's lowest, after its first block has gone" {
  var volume = new_volume(8)
  for n in 0..40 { volume.make_folder(long_name(n)) }
  for n in 0..20 { volume.remove(long_name(n)) }
  for n in reverse 0..20 { volume.make_folder(long_name(n)) }
  expect names_in(edit volume, "/") == List.filled_by(40, long_name)
  for n in 0..40 { expect volume.describe(long_name(n)).is_folder }
}
