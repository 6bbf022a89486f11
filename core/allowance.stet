// The allowance for extra copies, and how it's shared among the blocks.
import ./copies { Copies, CopyCount }
import ./geometry { Place, max_surfaces }

// Counts the extra copies on a volume.
pub type Allowance { pub readonly limit: Size, pub readonly spent: Size = 0 }
  // Extra copies never exceed their allowance.
  claim @spent <= @limit

pub fn Allowance.new(limit: Size) -> Allowance { Allowance { limit } }

pub fn Allowance.left(self) -> Size { @limit - @spent }

pub fn Allowance.set_limit(edit self, limit: Size) {
  require @spent <= limit

  @limit = limit
}

pub fn Allowance.spend(edit self, copies: Size) {
  require copies <= @left()
  claim @spent == old @spent + copies and @limit == old @limit

  @spent += copies
}

pub fn Allowance.refund(edit self, copies: Size) {
  require copies <= @spent
  claim @spent == old @spent - copies and @limit == old @limit

  @spent -= copies
}

// A block's part in a rebalancing. `files` is how many files are reached through it.
pub data Share { block: Int, files: Size, copies: Copies }

// Each copy is reckoned to be lost with this chance. So a block gets its third copy at about the
// time that one with a sixteenth of its files gets its second.
const loss_chance = 1.0 / 16.0

// Whether a block's next copy would save more files than the second of a block with one file.
pub fn Share.outranks_one_file(self) -> Bool {
  F64(@files) * loss_chance.powi(@copies.size) > loss_chance
}

// Every block has a copy, and none has fewer than a less important one.
pub spec fn are_balanced(shares: [Share]) -> Bool {
  every a in shares {
    a.copies.size >= 1 and every b in shares {
      if a.files > b.files { a.copies.size >= b.copies.size }
    }
  }
}

// Gives out extra copies until the shares have `limit`, each to the block where it saves the most
// files on average, and returns how many they have. It sorts the shares by importance, and among
// equals the earlier comes first.
//
// `find_place` proposes where a block's next copy goes. Once a block can't get its nth copy, no
// less important block gets an nth either.
pub fn share_out(edit shares: List<Share>, limit: Size, find_place: fn(Share) -> Place?) -> Size {
  proved require are_balanced(shares)
  require shares.sum(share => share.copies.size - 1) <= limit

  spec were_level = every share in old shares { share.copies.size == 1 }

  // No block has fewer copies than a less important one.
  claim every a in shares {
    every b in shares {
      if a.files > b.files { a.copies.size >= b.copies.size }
    }
  }

  // They're the same blocks, each as important as it was.
  claim is_permutation(shares.map(ranking), (old shares).map(ranking))

  // Every block keeps a copy, and the extra ones are within the limit.
  claim every share in shares { share.copies.size >= 1 }
  claim result == shares.sum(share => share.copies.size - 1) and result <= limit

  // All of the limit is given out, unless every block is held back: either it has all the copies
  // that a block can have, or one that's at least as important found no place to get past its
  // number, or it's ahead of an earlier one.
  claim result == limit or every j, share in shares {
    share.copies.size == max_surfaces
      or was_refused(share.files, share.copies.size)
      or any i in 0..j { shares[i].copies.size < share.copies.size }
  }

  // A block only gets ahead of an earlier one if some began with more than one copy.
  claim if were_level { are_descending(shares) }

  shares.sort_by_int(share => -share.files)

  // `waiting[n]` is the next block whose turn it is to go from n copies to n + 1, or the end if no
  // more may.
  var waiting = [Size(0); max_surfaces], spent = shares.sum(share => share.copies.size - 1)
  while spent < limit {
    // The blocks stay in order of their files, so all the more important ones have had their turn.
    invariant every j in 0..shares.size {
      every i in 0..j { shares[i].files >= shares[j].files }
    }

    invariant are_balanced(shares) and if were_level { are_descending(shares) }

    invariant every n in 1..max_surfaces {
      waiting[n] >= shares.size or every i in 0..waiting[n] { shares[i].copies.size > n }
    }

    invariant every n in 1..max_surfaces {
      every share in shares {
        if waiting[n] >= shares.size and share.copies.size <= n { was_refused(share.files, n) }
      }
    }

    level = best_level(shares, waiting) else break
    at = waiting[level]
    if shares[at].copies.size > level {
      waiting[level] += 1
    } else if ask(shares[at], find_place) is some(place) {
      shares[at].copies.add(place)
      waiting[level] += 1
      spent += 1
    } else {
      waiting[level] = shares.size
    }
  }

  prove spent == limit or every i in 0..shares.size {
    shares[i].copies.size == max_surfaces
      or waiting[shares[i].copies.size] >= shares.size
      or any k in 0..i { shares[k].copies.size < shares[i].copies.size }
  }

  spent
}

spec fn are_descending(shares: [Share]) -> Bool {
  every j in 0..shares.size {
    every i in 0..j { shares[i].copies.size >= shares[j].copies.size }
  }
}

// Gives a second copy to each block that has one file and one copy, and a place in `seconds`.
pub fn give_seconds(edit shares: [Share], seconds: Map<Int, Place>) {
  proved require are_balanced(shares) and are_shared_blocks_copied(shares)
  claim are_balanced(shares)
  claim shares.map(ranking) == (old shares).map(ranking)

  for edit share in shares {
    if share.files == 1 and share.copies.size == 1 and seconds.get(share.block) is some(place) {
      share.copies.add(place)
    }
  }
}

// Whether a block with one file may have a second copy, because every more important one does.
pub fn are_shared_blocks_copied(shares: [Share]) -> Bool {
  shares.all(share => share.files <= 1 or share.copies.size > 1)
}

// Every call of `find_place` goes through here, so that a claim can speak of its answers.
fn ask(share: Share, find_place: fn(Share) -> Place?) -> Place? { find_place(share) }

// No further place was found for a block with this many copies, and at least this many files.
spec fn was_refused(files: Int, copies: Int) -> Bool {
  any ask(share, _) returned place {
    place is none and share.files >= files and share.copies.size == copies
  }
}

pub spec fn ranking(share: Share) -> (Int, Int) { (share.block, share.files) }

// Returns the n for which a block's step from n copies to n + 1 is worth the most. The block may
// turn out to have that copy already.
fn best_level(shares: [Share], waiting: [Size; max_surfaces]) -> Int? {
  claim if result is some(n) {
    1 <= n < max_surfaces and waiting[n] < shares.size and shares[waiting[n]].copies.size >= n
  }

  claim if result is none {
    every n in 1..max_surfaces {
      waiting[n] >= shares.size or shares[waiting[n]].copies.size < n
    }
  }

  var best: Int? = none, best_gain = 0.0, chance = 1.0
  for level in 1..max_surfaces {
    chance *= loss_chance
    if shares.get(waiting[level]) is some(share) and share.copies.size >= level {
      gain = F64(share.files) * chance
      if best is none or gain > best_gain { (best, best_gain) = (level, gain) }
    }
  }

  best
}

// A block's part in a split. It asks for up to `most` copies.
pub data Bid { files: Size, most: CopyCount, copies: Copies = Copies() }

// The next copy of the bid at a position, and the files that it would save on average.
data Offer { at: Int, gain: F64 }

// Gives out up to `limit` extra copies, each to the bid where it saves the most files on average,
// and among equals to the earlier. Unlike in a rebalancing, a block that can't have another copy
// holds back no other. `find_place` proposes where the next copy of the bid at a position goes.
pub fn settle_bids(edit bids: [Bid], limit: Size, find_place: fn(Int, Copies) -> Place?) {
  require every bid in bids { bid.copies.size == 1 }

  // No block gets more copies than it asked for, and the extra ones are within the limit.
  claim every at, bid in bids { 1 <= bid.copies.size <= max((old bids)[at].most, 1) }
  claim bids.sum(bid => bid.copies.extras()) <= limit

  var offers = Heap<Offer>(), spent = 0
  for at, bid in bids {
    offers.push(Offer { at, gain: F64(bid.files) * loss_chance }, is_better)
  }

  while spent < limit and offers.pop(is_better) is some(offer) {
    edit bid = bids[offer.at]
    if bid.copies.size < bid.most and find_place(offer.at, bid.copies) is some(place) {
      bid.copies.add(place)
      spent += 1
      offers.push(Offer { at: offer.at, gain: offer.gain * loss_chance }, is_better)
    }
  }
}

fn is_better(a: Offer, b: Offer) -> Bool { a.gain > b.gain or (a.gain == b.gain and a.at < b.at) }
