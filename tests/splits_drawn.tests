// Draws changes that split blocks, and judges every folder block's copies before and after each.
import random
import wornfs { Disk, Geometry, Volume }
import /core/anchor { find_newest }
import /core/block { Link, first_entry }
import /core/store { Store }
import ./helpers/volumes { long_name }

// A block of a folder, or the anchor, which has no path.
data Part {
  path: Text?,
  // How many blocks of the same folder are under it, on the way to a name.
  height: Int = 0,
  // The names from `low` on belong under it, up to the next such block's. It has `first_name`.
  low: List<u8> = [],
  first_name: List<u8> = [],
  // The positions of the blocks above it.
  above: List<Int> = [],
  files: Int,
  copies: Int,
}

// Reads the blocks from the disk, parents first, and in the order of their names.
fn parts_of(volume: Volume) -> List<Part> {
  anchor = find_newest(volume.disk()) else panic("it has a volume")
  var store = Store(volume.disk(), anchor)
  var parts: List<Part> = [
    Part { path: none, files: anchor.root.files(), copies: anchor.copies.size },
  ]
  add_parts(edit store, edit parts, anchor.root, "", [], [0])
  parts
}

fn add_parts(
  edit store: Store,
  edit parts: List<Part>,
  link: Link,
  path: Str,
  low: [u8],
  above: [Int],
) {
  id = parts.size
  parts.push(Part { path, low, above, files: link.files(), copies: link.copies.size })
  block = (store.read_block(link) else panic("nothing is damaged")).block
  for at in block.entries() {
    (key, child) = (block.key(at), block.link(at))
    if link.kind is :name_ranges {
      add_parts(
        edit store,
        edit parts,
        child,
        path,
        if at == first_entry { low } else { key },
        above + [id],
      )
    } else if child.kind.is_folder {
      add_parts(edit store, edit parts, child, "{path}/{key.utf8_lossy()}", [], above + [id])
    }
  }

  if link.kind is :name_ranges {
    parts[id].height = parts[id + 1].height + 1
    parts[id].first_name = parts[id + 1].first_name
  } else if not block.is_empty() {
    parts[id].first_name = block.key(first_entry)
  }
}

// Returns the block that a part was, or was half of. A new folder, or a new top, has none.
fn origin_of(part: Part, before: [Part]) -> Int? {
  // Only a folder's top block stays when it's emptied.
  if part.first_name.is_empty() {
    return before.find_where(old_part => old_part.path == part.path)
  }

  before.find_last_where(old_part => {
    old_part.path == part.path
      and old_part.height == part.height
      and old_part.low <= part.first_name
  })
}

// The files that a block's nth copy saves on average, times 16^6.
fn worth(part: Part, nth: Int) -> Int { part.files * 16.pow(7 - nth) }

fn expect_fair_splits(before: [Part], after: [Part], is_allowance_spent: Bool) {
  origins = after.map(part => origin_of(part, before))
  is_half =
    origins.map(origin => origin is not none and origins.count(other => other == origin) == 2)
  halves = List.filled_by(after.size, id => id).filter(id => is_half[id])
  for id, part in after {
    // A new top takes the place of its folder's old one.
    source =
      origins[id] else before.find_where(old_part => old_part.path == part.path) else continue
    had = before[source].copies
    expect part.copies <= had
    if part.copies == had { continue }

    expect is_allowance_spent
    if is_half[id] {
      // The splits of one change may be settled in any order, so a half above doesn't count.
      rivals = part.above.filter(other => not is_half[other])
        + halves.filter(other => origins[other] == origins[id])
      for rival in rivals.map(other => after[other]) {
        expect rival.copies == 1 or worth(rival, rival.copies) >= worth(part, part.copies + 1)
      }
    } else {
      expect halves.map(half => after[half]).any(half => {
        half.above.has(id)
          and half.copies > 1
          and worth(half, half.copies) > worth(part, part.copies + 1)
      })
    }
  }
}

fn is_within(path: Str, folder: Str) -> Bool { path == folder or path.starts_with("{folder}/") }

fn moved(path: Str, from: Str, to: Str) -> Text {
  if is_within(path, from) { to + path[from.size..] } else { path }
}

test "a split leaves copies where they save the most, and costs no other block any" (seed: u32) {
  set_time_limit(120s)
  var rng = random.new(seed), folders: List<Text> = [""], paths = List<Text>()
  allowance = rng.below([8, 30, 90][rng.below(3)])
  var volume =
    Volume.format(Disk(Geometry { surfaces: 2 + rng.below(5), tracks: 60, slots: 16 }), allowance)

  // These files make some blocks far more important than others.
  for n in 0..2 {
    paths.push("/{long_name(200 * n)}")
    volume.make_folder(paths[n])
    for file in 0..rng.below(100) { volume.write("{paths[n]}/{file}", "") }
  }

  for step in 0..120 {
    if rng.below(5) == 0 { volume.rebalance() }
    var before = parts_of(volume)
    to = "{folders[rng.below(2) * rng.below(folders.size)]}/{long_name(rng.below(400))}{step}"
    match rng.below(10) {
      0 => {
        volume.make_folder(to)
        folders.push(to)
        paths.push(to)
      }
      1..=4 => {
        volume.write(to, "")
        paths.push(to)
      }
      else => {
        from = copy paths[rng.below(paths.size)]
        if is_within(to, from) { continue }
        volume.move(from, to)
        folders = folders.map(path => moved(path, from, to))
        paths = paths.map(path => moved(path, from, to))
        for edit part in before { part.path = part.path.map(path => moved(path, from, to)) }
      }
    }

    expect volume.extra_copies() <= allowance
    expect_fair_splits(before, parts_of(volume), volume.extra_copies() == allowance)
  }
}
