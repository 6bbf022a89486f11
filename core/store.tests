import ./anchor { Anchor, find_newest }
import ./block { Block, Link }
import ./copies { Copies }
import ./disk { Disk }
import ./geometry { Geometry }

const shape = Geometry { surfaces: 4, tracks: 8, slots: 8 }

fn new_store(allowance: Size) -> Store {
  root = Link { kind: :names, amount: 0 }
  Store(Disk(shape), Anchor { generation: 0, allowance, copies: Copies(), root })
}

fn Store.commit_empty_folder(edit self) -> Link {
  root = @write_block(:names, 0, Block(shape), @take_paid_places(3))
  _ = @commit(root, @take_anchor_places(Copies(), 1))
  root
}

test "blocks get the copies that they want until the allowance runs out" {
  var store = new_store(5)
  expect List.filled_by(3, _ => Int(store.take_paid_places(4).size)) == [4, 3, 1]
  expect store.allowance().spent == 5
}

test "rolling back returns the space and the allowance" {
  var store = new_store(5)
  room = store.room()
  _ = store.write_block(:names, 0, Block(shape), store.take_paid_places(3))
  store.roll_back()
  expect store.room() == room and store.allowance().spent == 0
}

test "a commit leaves only its own anchor on the disk" {
  var store = new_store(5)
  _ = store.commit_empty_folder()
  root = store.commit_empty_folder()
  expect find_newest(store.disk)?.root == root

  store.disk.damage(:dead_sector(store.anchor.copies.all()[0]))
  expect find_newest(store.disk) is none
}

test "reading a block mends a garbled copy, and reports a dead one" {
  var store = new_store(5)
  root = store.commit_empty_folder()
  places = root.copies.all()
  store.disk.damage(:dead_sector(places[0]))
  store.disk.damage(:garbled_sector(places[1]))
  expect store.read_block(root) is some(reading) and reading.working.all() == places[1..]
  expect store.activity.copies_repaired == 1

  store.disk.damage(:dead_sector(places[2]))
  expect store.read_block(root) is not none
  store.disk.damage(:dead_sector(places[1]))
  expect store.read_block(root) is none
}
