// Reads, writes and releases bookkeeping blocks.
part of store

// `working` is the copies that aren't on dead sectors, which are all good once they've been read.
pub data Reading { block: Block, working: Copies }

// Reads a block and mends its garbled copies. Returns none if it has no good copy.
pub fn Store.read_block(edit self, link: Link) -> Reading? fails Problem {
  spec was = old @disk
  spec places = link.copies.all()

  // A block is only taken for lost if none of its copies is good.
  claim (succeeds and result is none)
    == not any place in places { is_good(was, place, link.checksum) }

  // It only fails if the power does, or if a good copy isn't a block, as on a forged disk.
  claim if fails and was.has_steady_power() {
    any place in places {
      is_good(was, place, link.checksum)
        and was.sector(place) is some(bytes)
        and not first_entry <= bytes.load_le16(0) <= sector_size
    }
  }

  // It returns a good copy's block, and every copy that isn't dead then has the same bytes.
  claim if succeeds and result is some(reading) {
    any place in places {
      is_good(was, place, link.checksum)
        and was.sector(place) is some(bytes)
        and Block.from_sector(was.geometry, bytes) == reading.block
        and is_mended(was, @disk, link.copies, reading.working, bytes)
    }
  }

  claim differs_only_at(was, @disk, link.copies)

  @activity.blocks_read += 1
  var sector = [u8(0); sector_size]
  sector.copy_from(try replicas.read_any(@disk, link.copies.all(), link.checksum))
  working = @mend(link.copies, sector)
  block = Block.from_sector(@geometry(), sector) else fail Problem.corrupt
  Reading { block, working }
}

// Mends the anchor's garbled copies from memory, and returns those that work.
pub fn Store.read_anchor(edit self) -> Copies fails Problem {
  claim if (old @disk).has_steady_power() { succeeds }
  claim if succeeds {
    result.all() == @anchor.copies.all().filter(place => (old @disk).sector(place) is not none)
      and every place in result.all() { has_good_copy(@disk, place, @anchor) }
  }

  if not @disk.has_power() { fail Problem.power_cut }
  anchor = @anchor
  @mend(anchor.copies, anchor.to_sector(@geometry()))
}

// Writes a new block to places that were taken for it.
pub fn Store.write_block(edit self, kind: Kind, amount: Size, block: Block, copies: Copies) -> Link
    fails Problem {
  // Every place that the link lists gets a good copy, unless it's dead, and no other is written.
  claim if succeeds {
    result.copies == copies
      and every place in copies.all() { @will_be_good(place, result.checksum) }
  }

  claim differs_only_at(old @disk, @disk, copies)
  claim @credit() == (old self).credit() - copies.extras()

  sector = block.to_sector()
  @accounts.add_block(kind, copies)
  for place in copies.all() { @write_or_keep(place, sector) }
  @activity.blocks_written += 1
  Link { kind, amount, checksum: checksum_of(sector), copies }
}

// Copies an unchanged block from `working` to those of `copies` that don't have it yet, and
// releases the others that it `had`.
pub fn Store.recopy_block(edit self, had: Copies, working: Copies, copies: Copies) fails Problem {
  @release_unkept(had, copies)
  @accounts.extras += copies.extras() - had.extras()
  for place in copies.all() {
    if working.all().has(place) { continue }
    var sector = [u8(0); sector_size]
    sector.copy_from(@disk.read(working.all()[0]) else panic("the copy was just read"))
    @write_or_keep(place, sector)
  }
}

// Releases a block's sectors. Its extra copies are refunded separately.
pub fn Store.release_block(edit self, link: Link) {
  if link.copies.is_empty() { return }
  @change.released.extend(link.copies.all())
  @accounts.remove_block(link.kind, link.copies)
}

// Releases the places of `copies` that aren't in `kept`.
fn Store.release_unkept(edit self, copies: Copies, kept: Copies) {
  for place in copies.all() {
    if not kept.all().has(place) { @change.released.push(place) }
  }
}
