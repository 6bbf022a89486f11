// Works the accounts out afresh, as a survey finds what's in use.
part of store

// Forgets what's in use, so that a survey can occupy what it finds.
pub fn Store.restart_accounts(edit self) fails Problem {
  require not @has_pending_change()
  claim @credit() == 0
  claim if succeeds { @extras() == @anchor.copies.extras() }

  @space.free_all()
  @accounts = Accounts { allowance: Allowance(@anchor.allowance) }
  copies = @anchor.copies
  @occupy_copies(copies, [:anchor])
  @accounts.extras = copies.extras()
  @committed = @accounts
}

pub fn Store.occupy_block(edit self, link: Link) fails Problem {
  proved require @credit() == 0
  claim @credit() == 0
  claim if succeeds { @extras() == (old self).extras() + link.copies.extras() }

  if link.copies.is_empty() { return }
  @occupy_copies(link.copies, [:main, :spare])
  @accounts.add_block(link.kind, link.copies)
  @committed = @accounts
}

pub fn Store.occupy_chunk(edit self, chunk: Chunk) fails Problem {
  proved require @credit() == 0
  claim @credit() == 0 and @extras() == (old self).extras()

  @occupy_copies(chunk.copies, [:main, :spare])
  @accounts.sectors += 1
  @accounts.twins += chunk.copies.extras()
  @committed = @accounts
}

// Fails unless the allowance can pay for the copies, and each is a free sector in one of `zones`.
fn Store.occupy_copies(edit self, copies: Copies, zones: [Zone]) fails Problem {
  if copies.extras() > @allowance().left() { fail Problem.corrupt }
  for place in copies.all() {
    is_allowed = @geometry().has(place) and zones.has(@space.zone_of(place))
    if not (is_allowed and @space.occupy(place)) { fail Problem.corrupt }
  }

  @spend(copies.extras())
}
