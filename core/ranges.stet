// The blocks of ranges, which join the links at the bottom of a file's index into one link.
import ./block { Block, Kind, Link, ranges_per_block }
import ./copies { Copies }
import ./geometry { Geometry }
import ./problem { Problem }
import ./store { Store }

// Writes the blocks above `leaves`, from the bottom up, and returns the link to the top one.
// `places_for` returns each block's places, paid for, and is told whether it's the top.
pub fn write(
  edit store: Store,
  kind: Kind,
  take leaves: List<Link>,
  places_for: fn(edit Store, Bool) -> Copies fails Problem,
) -> Link fails Problem {
  geometry = store.geometry()
  stack(geometry, leaves, (links, is_top) => {
    var block = Block(geometry)
    for index, link in links { block.insert([u8(index)], link) }
    copies = places_for(edit store, is_top)
    store.write_block(kind, links.sum(link => link.amount), block, copies)
  })
}

// How many blocks `write` writes above this many leaves.
pub fn count(geometry: Geometry, leaves: Size) -> Size {
  stack(geometry, List.filled(leaves, Size(0)), (counts, _) => 1 + counts.sum())
}

// Joins as many items as a block has room for into one, level by level, until only one is left.
// `join` is told whether it's making that one.
fn stack<T: Plain, E>(
  geometry: Geometry,
  take level: List<T>,
  join: fn([T], Bool) -> T fails E,
) -> T fails E {
  fan_out = ranges_per_block(geometry)
  while level.size > 1 {
    var parents = List<T>()
    for group in level.chunks(fan_out) { parents.push(join(group, level.size <= fan_out)) }
    level = parents
  }

  level[0]
}
