// Keeps the same stock records on two worn disks, one with an allowance for extra copies and one
// without, and scratches each through its busiest folder.
import wornfs { Disk, Geometry, Scratch, Volume }

const shape = Geometry { surfaces: 4, tracks: 200, slots: 16 }
const shelves: List<(Text, Int)> = [("laptops", 240), ("monitors", 20), ("printers", 1)]

fn record_paths() -> List<Text> {
  shelves.flat_map(((shelf, count)) => List.filled_by(count, n => "/stock/{shelf}/{n}"))
}

fn stocked_volume(allowance: Size) -> Volume {
  var volume = Volume.format(Disk(shape), allowance)
  volume.make_folder("/stock")
  for (shelf, _) in shelves { volume.make_folder("/stock/{shelf}") }
  for path in record_paths() { volume.write(path, "tested, wiped and ready to go") }
  volume.rebalance()
  volume
}

fn print_top_blocks(edit volume: Volume) {
  Console.print("  files  block             copies, as surface:track")
  for block in volume.blocks().first_items(6) {
    name = if block.role is :anchor { "(anchor)" } else { block.path[..] }
    places = block.places.map(place => "{place.surface}:{place.track}").join(" ")
    Console.print("  {"{block.files}".pad_start(5)}  {name.pad_end(16)}  {places}")
  }
}

// The scratch is five tracks wide, and goes through the first copy of /stock.
fn scratch_stock(edit volume: Volume) {
  blocks = volume.blocks()
  stock = blocks.first_where(block => block.path == "/stock") else panic("it was just made")
  place = stock.places[0]
  first_track = max(Int(place.track) - 2, 0)
  volume.damage(:scratch(Scratch {
    surface: place.surface,
    first_track,
    last_track: first_track + 4,
  }))
}

fn count_readable(edit volume: Volume) -> Int {
  var readable = 0
  for path in record_paths() {
    _ = volume.read(path) catch :lost | :damaged_data { continue }
    readable += 1
  }

  readable
}

fn main() {
  for allowance in [0, 32] {
    Console.print("With an allowance of {allowance} sectors:")
    var volume = stocked_volume(allowance)
    print_top_blocks(edit volume)
    scratch_stock(edit volume)
    readable = count_readable(edit volume)
    Console.print(
      "  After a scratch through /stock, {readable} of {record_paths().size} records can be read."
    )
    Console.print("  Reading them repaired {volume.activity().copies_repaired} copies.")
  }
}
