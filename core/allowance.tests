import ./copies { Copies }
import ./geometry { Place }

// Returns each block's number of copies, where block i has room for `room[i]` of them.
fn copies_for(files: [Size], limit: Size, room: [Int]) -> List<Int> {
  var first = Copies()
  first.add(Place(0, 0, 0))
  var shares =
    List.filled_by(files.size, block => Share { block, files: files[block], copies: first })
  _ = share_out(edit shares, limit, share => {
    n = share.copies.size
    if n < room[share.block] { Place(n, n, 0) } else { none }
  })

  shares.sorted_by(share => share.block).map(share => Int(share.copies.size))
}

test "copies go where the most files depend on them" {
  files: List<Size> = [1, 1000, 20, 0]
  expect copies_for(files, 0, [4; 4]) == [1, 1, 1, 1]
  expect copies_for(files, 2, [4; 4]) == [1, 3, 1, 1]
  expect copies_for(files, 3, [4; 4]) == [1, 3, 2, 1]
  expect copies_for(files, 6, [4; 4]) == [2, 4, 3, 1]
  expect copies_for(files, 99, [4; 4]) == [4, 4, 4, 4]
}

test "a block that has no room holds back only the less important ones" {
  expect copies_for([9, 5, 1], 99, [4, 2, 4]) == [4, 2, 2]
}

test "among equally important blocks, the earlier gets a copy first" {
  expect copies_for([5, 5, 5], 4, [4; 3]) == [3, 2, 2]
  expect copies_for([0, 0, 0], 2, [4; 3]) == [2, 2, 1]
}

type Few = List<u16> where it.size <= 4

test "no other use of the allowance loses fewer files on average" (counts: Few, limit: u8) {
  files = counts.map(count => Size(count))
  extras = Size(limit % 10)
  chosen = copies_for(files, extras, [3; 4])
  expect chosen.sum() - files.size == min(extras, 2 * files.size)

  for code in 0..3.pow(files.size) {
    other = List.filled_by(files.size, i => 1 + code / 3.pow(i) % 3)
    if other.sum() - files.size <= extras { expect loss(files, chosen) <= loss(files, other) }
  }
}

// The files that are lost on average, times 16^3.
fn loss(files: [Size], copies: [Int]) -> Int {
  var total = 0
  for i, count in files { total += count * 16.pow(3 - copies[i]) }
  total
}
