// Shares the allowance out afresh, by each block's importance as it is now.
//
// Every copy's sector is taken before anything is written, in order of its worth. So what's planned
// is exactly what's committed, and if the disk runs short, it's the least useful copies that go
// without. That order is:
// 1. each block's first copy;
// 2. the extra copies that would save more files than the second of a block with one file;
// 3. the guarded files' second copies, in turn.stet;
// 4. the blocks' other extra copies.
// If nothing is guarded, the second and the last are one step. A copy that finds no sector may
// borrow one, in lenders.stet, and a plan that's worse than the last may be dropped, in
// repeats.stet.
import ./allowance {
  Share, are_balanced, are_shared_blocks_copied, give_seconds, ranking, share_out,
}
import ./copies { Copies }
import ./geometry { Place }
import ./importance { counts_files, importance }
import ./lenders { Lenders }
import ./placement
import ./problem { Problem }
import ./repeats
import ./survey
import ./tree { Node, Tree, anchor_node }
import ./turn { Grants, Guarded }
import ./twins

pub fn rebalance(edit tree: Tree) fails Problem {
  proved require tree.is_just_opened()
  claim tree.is_paid_up()
  claim if succeeds { plan returned _ }
  claim before plan(_, _) { survey.open_all returned _ }

  survey.open_all(edit tree)
  files = importance(tree.nodes)
  last = repeats.standing_if_repeat(tree)

  grants = plan(edit tree, files)
  for (sector, place) in grants.sectors { twins.add(edit tree, sector, place) }

  if last is some(before) and repeats.is_setback(tree, before, files) {
    tree.abandon()
  } else {
    tree.mark_rebalanced()
  }
}

// Sets every open block's `planned`, and returns what the guarded files are granted. Those that are
// passed over lose their twins here, which frees that part of the allowance.
fn plan(edit tree: Tree, files: [Size]) -> Grants fails Problem {
  proved require counts_files(tree.nodes, files, from: 0)
  claim if (old tree).is_paid_up() and (old tree).is_surveyed() { tree.is_paid_up() }
  claim tree.nodes.size == files.size

  // Every block is to have a copy, unless it's lost.
  claim if succeeds {
    every node in tree.nodes {
      node.planned is some(copies) and copies.is_empty() == node.is_lost
    }
  }

  // No block is to have fewer copies than one that fewer files are reached through.
  claim if succeeds {
    every a in 0..files.size {
      every b in 0..files.size {
        if files[a] > files[b] { tree.nodes[a].copies_due() >= tree.nodes[b].copies_due() }
      }
    }
  }

  // The whole allowance is on offer, but for what the guarded files' data has been granted.
  claim before share_out(_, offered, _) {
    offered == (old tree).store.allowance().limit or any share_up_to_guarded returned grants {
      offered == (old tree).store.allowance().limit - grants.twins
    }
  }

  // Each block gets its first copy.
  firsts = first_places(edit tree, files)
  var shares = List<Share>()
  for id in 0..files.size {
    invariant are_shares_of(shares, tree.nodes, files, id)

    if tree.nodes[id].is_lost { continue }
    var copies = Copies()
    copies.add(firsts[id] else fail Problem.full)
    shares.push(Share { block: id, files: files[id], copies })
  }

  // Then come the guarded files, and the copies that outrank them.
  queued = turn.queue(tree, files)
  var lenders = Lenders(tree, files, queued)
  grants = share_up_to_guarded(edit tree, edit lenders, edit shares, files, firsts, queued)

  // The blocks share what's left.
  tree.store.refund(tree.store.allowance().spent - tree.store.twins())
  limit = tree.store.allowance().limit - grants.twins
  spec unsorted = shares
  spec before = tree
  spec listed = tree.nodes.sum(node => node.link.copies.extras())
  prove if (old tree).is_paid_up() and (old tree).is_surveyed() { tree.store.credit() == -listed }

  spent = share_out(edit shares, limit, share => {
    invariant tree.has_same_plans(before)

    extra_place(edit tree, edit lenders, share)
  })

  proof sorting_keeps_shares(unsorted, shares, tree.nodes, files)
  prove tree.nodes.sum(node => node.link.copies.extras()) == listed
  prove shares.sum(share => share.copies.extras()) == spent

  tree.store.spend(spent)
  prove tree.store.credit() == before.store.credit() + spent
  assign(edit tree.nodes, shares)
  prove tree.nodes.sum(node => node.extras_paid() - node.link.copies.extras()) == spent - listed
  grants
}

// Returns a place for the first copy of each block that isn't lost, if there's room. On a full disk
// the surfaces take turns, so going by importance spreads the blocks that will get extra copies
// over them all. If those shared a surface, the other surfaces might not have room for the copies.
fn first_places(edit tree: Tree, files: [Size]) -> List<Place?> {
  claim identical(tree.nodes, old tree.nodes)
  claim if (old tree).is_paid_up() { tree.is_paid_up() }
  claim if (old tree).is_surveyed() { tree.is_surveyed() }

  var ranked = List.filled_by(files.size, id => id), places = List<Place?>.filled(files.size, none)
  ranked.sort_by_int(id => -files[id])
  for id in ranked {
    if not tree.nodes[id].is_lost {
      places[id] = placement.take_for_plan(edit tree, id, Copies())
    }
  }

  places
}

// If there are guarded files, gives out the copies that come before them, and then their own.
fn share_up_to_guarded(
  edit tree: Tree,
  edit lenders: Lenders,
  edit shares: List<Share>,
  files: [Size],
  firsts: [Place?],
  queued: [Guarded],
) -> Grants fails Problem {
  proved require are_balanced(shares) and are_shares_of(shares, tree.nodes, files, files.size)
  proved require queued.is_empty() or tree.nodes.any(node => node.link.kind.is_guarded)
  claim are_balanced(shares) and are_shares_of(shares, tree.nodes, files, files.size)
  claim if (old tree).is_paid_up() { tree.is_paid_up() }
  claim if (old tree).is_surveyed() { tree.is_surveyed() }

  // If nothing is guarded, the blocks have the whole allowance, and all start level.
  claim if (old tree).nodes.all(node => not node.link.kind.is_guarded) {
    succeeds and result.twins == 0 and shares == old shares
  }

  if queued.is_empty() { return Grants {} }

  limit = tree.store.allowance().limit
  spent = share_out(edit shares, limit, share => {
    invariant if (old tree).is_paid_up() { tree.is_paid_up() }

    if share.outranks_one_file() { extra_place(edit tree, edit lenders, share) } else { none }
  })

  // A file's index can't have a second copy while a more important block goes without.
  has_turn = are_shared_blocks_copied(shares)
  left = if has_turn { limit - spent } else { 0 }
  grants = turn.take_turns(edit tree, edit lenders, queued, firsts, left)
  if has_turn { give_seconds(edit shares, grants.blocks) }
  lenders.end_turns(tree, files)
  grants
}

// A block's next copy goes in a place of its own or a free one, and failing that in one that's
// lent.
fn extra_place(edit tree: Tree, edit lenders: Lenders, share: Share) -> Place? {
  claim tree.has_same_plans(old tree)

  placement.take_for_plan(edit tree, share.block, share.copies)
    else lenders.lend_to_block(edit tree, share)
}

// Gives each node its share's copies, or none if it has no share.
fn assign(edit nodes: [Node], shares: [Share]) {
  proved require are_distinct(shares)
  claim nodes.sum(node => node.extras_paid()) == shares.sum(share => share.copies.extras())
  claim nodes.sum(node => node.extras_paid() - node.link.copies.extras())
    == shares.sum(share => share.copies.extras())
      - (old nodes).sum(node => node.link.copies.extras())
  claim every id, node in nodes {
    node.planned is not none
      and node.link == (old nodes)[id].link
      and node.is_lost == (old nodes)[id].is_lost
  }

  claim every share in shares {
    nodes.get(share.block) is some(node) and node.planned == share.copies
  }

  claim every id, node in nodes {
    node.copies_due() == 0 or any share in shares { share.block == id }
  }

  for edit node in nodes { node.planned = Copies() }
  for share in shares { nodes[share.block].planned = share.copies }
}

// Each block before `end` that isn't lost has one share, with its count, and there are no others.
spec fn are_shares_of(shares: [Share], nodes: [Node], files: [Size], end: Int) -> Bool {
  end <= nodes.size
    and end <= files.size
    and are_distinct(shares)
    and (every share in shares {
      0 <= share.block < end
        and not nodes[share.block].is_lost
        and share.files == files[share.block]
    })
    and every id in 0..end {
      nodes[id].is_lost or any share in shares { share.block == id }
    }
}

spec fn are_distinct(shares: [Share]) -> Bool {
  every j in 0..shares.size {
    every i in 0..j { shares[i].block != shares[j].block }
  }
}

proof fn sorting_keeps_shares(was: [Share], now: [Share], nodes: [Node], files: [Size]) {
  require are_shares_of(was, nodes, files, nodes.size),
    is_permutation(now.map(ranking), was.map(ranking))
  claim are_shares_of(now, nodes, files, nodes.size)

  prove every i in 0..was.size {
    any share in now { ranking(share) == was.map(ranking)[i] }
  }
}
