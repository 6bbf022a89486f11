// How many blocks a folder takes for its names.
import random
import wornfs { Disk, Geometry, Volume }
import ./helpers/volumes { names_in }

fn folder_blocks(edit volume: Volume) -> Size {
  volume.blocks().count(block => block.role is :folder)
}

test "long names that are written in falling order don't fill the disk" {
  set_time_limit(120s)
  (surfaces, name_size, fewest) = each((16, 240, 11_000), (13, 255, 9000))
  var volume = Volume.format(Disk(Geometry { surfaces, tracks: 200, slots: 16 }), 500)
  var names = List<Text>()
  loop {
    number = 99_999 - names.size
    name = number.zero_pad(6).pad_end(name_size, 'x')
    volume.write(name, number.zero_pad(7)) catch :full { break }
    names.push(name)
    if names.size == 617 { expect folder_blocks(edit volume) <= 1234 }
  }

  expect names.size >= fewest and names_in(edit volume, "/") == names.reversed()
  for name in names { expect volume.read(name) == "0{name[..6]}".bytes }
}

type Order = rising | falling | inward | outward | mixed

// Returns the rank of the nth of `count` names to be added.
fn rank(order: Order, n: Int, count: Int, edit rng: random.Rng) -> Int {
  match order {
    :rising => n
    :falling => count - n
    :inward => if n % 2 == 0 { n } else { 2 * count - n }
    :outward => if n % 2 == 0 { count + n } else { count - n }
    :mixed => rng.below(count) * count + n
  }
}

test "a folder that only gains names has at most two blocks for each, in any order" (seed: u32) {
  set_time_limit(120s)
  var rng = random.new(seed)
  surfaces = [16, 1 + rng.below(16)][rng.below(2)]
  shortest = [4, 200, 240, 255][rng.below(4)]
  for order in Order.all {
    var volume = Volume.format(Disk(Geometry { surfaces, tracks: 200, slots: 8 }), rng.below(40))
    expect folder_blocks(edit volume) == 1
    for n in 0..40 {
      size = shortest + rng.below(256 - shortest)
      volume.write(rank(order, n, 40, edit rng).zero_pad(4).pad_end(size, 'x'), "")
      expect folder_blocks(edit volume) <= 2 * (n + 1)
    }
  }
}
