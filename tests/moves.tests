import wornfs { Volume }
import ./helpers/volumes { long_name, names_in, new_volume }

fn depot(laptops: Int) -> Volume {
  var volume = new_volume(8)
  for path in ["stock", "stock/in", "stock/in/laptops", "stock/out", "donors"] {
    volume.make_folder(path)
  }

  for n in 0..laptops { volume.write("stock/in/laptops/{n}", "laptop {n}") }
  volume.write("donors/ann", "")
  volume
}

// Returns how many blocks a move read, wrote and recounted.
fn work_of_move(edit volume: Volume, from: Str, to: Str) -> (Int, Int, Int) {
  before = volume.activity()
  volume.move(from, to)
  after = volume.activity()
  (
    after.blocks_read - before.blocks_read,
    after.blocks_written - before.blocks_written,
    after.blocks_recounted - before.blocks_recounted,
  )
}

test "a move takes a folder's files and their count with it" {
  var volume = depot(3)
  volume.move("stock/in/laptops", "stock/out/sold")
  expect volume.read("stock/out/sold/2") == "laptop 2".bytes and volume.list("stock/in").is_empty()
  expect ["", "stock", "stock/in", "stock/out"].map(path => Int(volume.describe(path).files))
    == [4, 3, 0, 3]
}

test "a move recounts only the ancestors that gain or lose files, however many it moves" {
  var volume = depot(each(1, 200))

  // The top folder and stock are on both paths, so only in and out are recounted.
  expect work_of_move(edit volume, "stock/in/laptops", "stock/out/laptops") == (4, 4, 2)
  expect work_of_move(edit volume, "stock/out/laptops", "donors/laptops") == (4, 4, 3)

  // No count changes when a folder is renamed, or when it has no files.
  expect work_of_move(edit volume, "donors/laptops", "donors/returned") == (2, 2, 0)
  expect work_of_move(edit volume, "stock/in", "donors/in") == (3, 3, 0)
}

test "a refused move changes nothing" {
  var volume = depot(1)
  expect volume.move("stock", each("stock/in/x", "stock/in")) fails :inside_itself
  expect volume.move("/", "x") fails :inside_itself
  expect volume.move("stock/in", each("donors", "stock", "/")) fails :exists
  expect volume.move("nothing", "x") fails :missing
  expect volume.move("stock", "nothing/x") fails :missing
  expect volume.move("donors/ann", "donors/ann/x") fails :not_a_folder
  expect work_of_move(edit volume, "stock/in", "/stock/in/").1 == 0
  expect volume.read("stock/in/laptops/0") == "laptop 0".bytes
}

test "renames can empty one block of a folder while they split another" {
  var volume = new_volume(8)
  for n in 0..40 { volume.write(long_name(n), "{n}") }
  for n in 0..40 { volume.move(long_name(n), long_name(199 - n)) }
  for n in 0..40 { volume.move(long_name(199 - n), long_name(39 - n)) }
  expect names_in(edit volume, "/") == List.filled_by(40, long_name)
  expect volume.describe("/").files == 40 and volume.read(long_name(0)) == "39".bytes
}
