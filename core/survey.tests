import ./anchor { Anchor }
import ./block { Block, Chunk, Kind, Link }
import ./copies { Copies }
import ./disk { Disk }
import ./geometry { Geometry, Place }
import ./store { Store }
import ./tree { Tree }

const shape = Geometry { surfaces: 2, tracks: 8, slots: 8 }

fn Store.forge(edit self, kind: Kind, amount: Size, entries: [(Str, Link)]) -> Link {
  var block = Block(shape)
  for (key, link) in entries { block.insert(key, link) }
  @write_block(kind, amount, block, @take_paid_places(1))
}

fn Store.forge_file(edit self, size: Size, place: Place) -> Link {
  var block = Block(shape)
  block.push_chunk(:chunks, Chunk { copies: Copies.of(place), checksum: 0 })
  @write_block(:chunks, size, block, @take_paid_places(1))
}

type Forgery =
  | honest
  | wrong_count
  | linked_twice
  | bad_name
  | name_twice
  | larger_than_the_disk
  | wrong_size
  | off_the_disk
  | over_an_anchor
  | name_out_of_range
  | no_ranges
  | file_as_range
  | half_guarded

test "blocks that have good checksums but make no sense are refused" {
  forgery = each(Forgery.all)
  blank = Anchor {
    generation: 0,
    allowance: 0,
    copies: Copies(),
    root: Link { kind: :names, amount: 0 },
  }

  var store = Store(Disk(shape), blank)
  place = match forgery {
    :off_the_disk => Place(2, 0, 5)
    :over_an_anchor => Place(1, 7, 1)
    else => Place(1, 7, 5)
  }

  file = store.forge_file(if forgery is :wrong_size { 2000 } else { 10 }, place)
  root = match forgery {
    :wrong_count => store.forge(:names, 2, [("a", file)])
    :linked_twice => store.forge(:names, 2, [("a", file), ("b", file)])
    :bad_name => store.forge(:names, 1, [("a/b", file)])
    :name_twice => store.forge(:names, 1, [("a", file), ("a", store.forge(:names, 0, []))])
    :larger_than_the_disk =>
      store.forge(:names, 0, [("a", Link { kind: :chunks, amount: 1 << 40 })])
    :no_ranges => store.forge(:name_ranges, 0, [])
    :file_as_range => store.forge(:name_ranges, 1, [("", file)])
    :half_guarded => store.forge(:names, 1, [("a", store.forge(:guarded_ranges, 10, [("", file)]))])
    else => {
      low = store.forge(:names, 1, [(if forgery is :name_out_of_range { "z" } else { "a" }, file)])
      store.forge(:name_ranges, 1, [("", low), ("m", store.forge(:names, 0, []))])
    }
  }

  _ = store.commit(root, store.take_anchor_places(Copies(), 1))
  var forged = Tree(store)
  if forgery is :honest {
    expect forged.run((edit open) => open_all(edit open)) succeeds
  } else {
    expect forged.run((edit open) => open_all(edit open)) fails :corrupt
  }
}

test "a volume that has more extra copies than its allowance is refused" {
  blank = Anchor {
    generation: 0,
    allowance: 1,
    copies: Copies(),
    root: Link { kind: :names, amount: 0 },
  }

  var store = Store(Disk(shape), blank)
  root = store.write_block(:names, 0, Block(shape), store.take_paid_places(2))
  _ = store.commit(root, store.take_anchor_places(Copies(), 1))

  var forged = Tree(Store(store.disk, Anchor { ..store.anchor, allowance: 0 }))
  expect forged.run((edit open) => open_all(edit open)) fails :corrupt
}

test "a survey that gives up writes nothing over the blocks that it hasn't reached" {
  blank = Anchor {
    generation: 0,
    allowance: 1,
    copies: Copies(),
    root: Link { kind: :names, amount: 0 },
  }

  var store = Store(Disk(shape), blank), top = Block(shape)
  top.insert("a", store.write_block(:names, 0, Block(shape), store.take_paid_places(1)))

  // The top folder's count is wrong, and one of its copies needs a new place.
  root = store.write_block(:names, 9, top, store.take_paid_places(2))
  _ = store.commit(root, store.take_anchor_places(Copies(), 1))
  store.disk.damage(:dead_sector(root.copies.all()[0]))

  var forged = Tree(store)
  expect forged.run((edit open) => open_all(edit open)) fails :corrupt
  is_unchanged = forged.store.disk.to_image() == store.disk.to_image()
  expect is_unchanged
}
