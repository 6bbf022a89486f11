// Reads, writes and releases sectors of file data, and their twins.
part of store

// Writes up to a sector of file data.
pub fn Store.write_chunk(edit self, contents: [u8]) -> Chunk fails Problem {
  require contents.size <= sector_size

  place = @take_place(Copies()) else fail Problem.full
  var sector = [u8(0); sector_size]
  sector[..contents.size].copy_from(contents)
  @write(place, sector)
  @accounts.sectors += 1
  Chunk { copies: Copies.of(place), checksum: checksum_of(sector) }
}

// Returns a sector of file data, or none if it has no good copy.
pub fn Store.read_chunk(self, chunk: Chunk) -> [u8]? {
  claim (result is not none) == is_readable(@disk, chunk)

  replicas.read_any(@disk, chunk.copies.all(), chunk.checksum)
}

pub fn Store.count_good(self, chunk: Chunk) -> Size {
  chunk.copies.all().count(place => replicas.read_any(@disk, [place], chunk.checksum) is not none)
}

spec fn is_readable(disk: Disk, chunk: Chunk) -> Bool {
  any place in chunk.copies.all() { is_good(disk, place, chunk.checksum) }
}

// Mends a sector of data's garbled copy from its good one, and returns how many are then good.
pub fn Store.mend_chunk(edit self, chunk: Chunk) -> Size fails Problem {
  // One good copy is enough: every other that isn't dead is then good too, and nothing else
  // changes.
  claim if succeeds { (result > 0) == is_readable(old @disk, chunk) }
  claim if succeeds and result > 0 {
    are_good(@disk, chunk.copies, chunk.checksum)
      and result == chunk.copies.all().count(place => (old @disk).sector(place) is not none)
  }

  claim differs_only_at(old @disk, @disk, chunk.copies)

  good = @read_chunk(chunk) else return 0
  if chunk.copies.size == 1 { return 1 }

  var sector = [u8(0); sector_size]
  sector.copy_from(good)
  prove checksum_of(sector) == chunk.checksum
  working = @mend(chunk.copies, sector)
  prove every place in working.all() { is_good(@disk, place, chunk.checksum) }
  working.size
}

// Gives a sector of data a twin, at a place that was taken for it, and charges the allowance.
pub fn Store.add_twin(edit self, chunk: Chunk, place: Place) -> Chunk fails Problem {
  require chunk.copies.size == 1
  claim @credit() == (old self).credit()

  // The twin will be good, unless its sector is dead, and no other sector is written.
  claim if succeeds {
    result.copies.all() == chunk.copies.all() + [place]
      and result.checksum == chunk.checksum
      and @will_be_good(place, chunk.checksum)
  }

  claim every other: Place {
    other == place or @disk.sector(other) == (old @disk).sector(other)
  }

  var sector = [u8(0); sector_size], copies = chunk.copies
  sector.copy_from(@read_chunk(chunk) else panic("only a good copy is given a twin"))
  copies.add(place)
  @write_or_keep(place, sector)
  @spend(1)
  @accounts.twins += 1
  Chunk { ..chunk, copies }
}

// Releases and refunds one of a sector's copies, if it has two.
pub fn Store.drop_twin(edit self, chunk: Chunk) -> Chunk {
  claim @credit() == (old self).credit()
  claim result.copies.size == 1 and @twins() == (old self).twins() - chunk.copies.extras()

  // Whatever could be read before still can.
  claim identical(@disk, old @disk) and result.checksum == chunk.checksum
  claim is_readable(@disk, result) == is_readable(@disk, chunk)

  [first, twin] = chunk.copies.all() else return chunk
  is_first_good = replicas.read_any(@disk, [first], chunk.checksum) is not none
  (kept, dropped) = if is_first_good { (first, twin) } else { (twin, first) }
  @change.released.push(dropped)
  @refund(1)
  @accounts.twins -= 1
  Chunk { ..chunk, copies: Copies.of(kept) }
}

// Releases a sector of data, and refunds its twin.
pub fn Store.release_chunk(edit self, chunk: Chunk) {
  @change.released.extend(chunk.copies.all())
  @refund(chunk.copies.extras())
  @accounts.sectors -= 1
  @accounts.twins -= chunk.copies.extras()
}
