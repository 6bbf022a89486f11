// How many blocks a folder takes for its names.
import wornfs { Disk, Geometry, Volume }
import ./helpers { names_in }

fn folder_blocks(edit volume: Volume) -> Size {
  volume.blocks().count(block => block.role is :folder)
}

test "long names that are written in falling order don't fill the disk" {
  set_time_limit(120s)
  (surfaces, name_size, fewest) = each((16, 240, 11_000), (13, 255, 9000))
  var volume = Volume.format(Disk(Geometry { surfaces, tracks: 200, slots: 16 }), 500)
  var names = List<Text>()
  loop {
    number = 99_999 - names.size
    name = number.zero_pad(6).pad_end(name_size, 'x')
    volume.write(name, number.zero_pad(7)) catch :full { break }
    names.push(name)
    if names.size == 617 { expect folder_blocks(edit volume) <= 1234 }
  }

  expect names.size >= fewest and names_in(edit volume, "/") == names.reversed()
  for name in names { expect volume.read(name) == "0{name[..6]}".bytes }
}
