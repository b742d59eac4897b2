// What `Receiver.receive` claims of each packet that it's given.
part of receiver

// One call, whose outcome is none if the packet was refused.
spec data Receipt { before: Receiver, after: Receiver, outcome: Outcome? }

spec fn Receipt.changes_nothing(self) -> Bool { identical(@after, @before) }

// ## Any packet

// The receiver only ever switches forward, to a tree that has the digest it was promised.
spec fn Receipt.only_switches_forward(self) -> Bool {
  if @outcome != :published { return @after.shows_the_same(@before) }
  @after.exposed.generation > @before.exposed.generation and @after.has_its_digest()
}

// Trouble on the link costs no progress.
spec fn Receipt.trouble_changes_nothing(self) -> Bool {
  @outcome is not some(:duplicate | :early | :stray | :damaged) or @changes_nothing()
}

// While a transfer lasts, each byte that it holds stays as it is until it's counted as received.
spec fn Receipt.held_bytes_stay(self) -> Bool {
  earlier = @before.transfer else return true
  transfer = @after.transfer else return true
  transfer.offer != earlier.offer or transfer.follows(earlier)
}

// A new transfer begins with nothing received or held.
spec fn Receipt.new_transfer_is_empty(self) -> Bool {
  transfer = @after.transfer else return true
  if transfer.offer == @before.transfer?.offer { return true }
  transfer.draft.bytes_received == 0 and every offset: Int { not transfer.has_held(offset) }
}

// ## An offer

spec fn Receipt.other_base_changes_nothing(self, offer: Offer) -> Bool {
  offer.base == @before.exposed or @changes_nothing()
}

// An idle receiver takes on any newer snapshot of the right base.
spec fn Receipt.idle_receiver_accepts(self, offer: Offer) -> Bool {
  is_newer = offer.base == @before.exposed and offer.target.generation > offer.base.generation
  if @before.transfer is not none or not is_newer or offer.size == 0 { return true }
  @outcome == :accepted and @after.transfer?.offer == offer
}

// Only a newer target, or another stream for the same one, replaces a transfer.
spec fn Receipt.late_offer_costs_no_progress(self, offer: Offer) -> Bool {
  current = @before.transfer?.offer else return true
  @changes_nothing()
    or offer.target.generation > current.target.generation
    or (offer.target == current.target and offer.size != current.size)
}

spec fn Receipt.offer_only_publishes_its_target(self, offer: Offer) -> Bool {
  @outcome != :published or @after.exposed == offer.target
}

// ## A chunk

// A chunk of another stream changes nothing. One that lacks the first missing byte is at most held.
spec fn Receipt.other_chunk_costs_no_progress(self, chunk: Chunk) -> Bool {
  transfer = @before.transfer else return true
  if @changes_nothing() or transfer.goes_on_with(chunk) { return true }
  chunk.tag == transfer.tag
    and @outcome == :held
    and @after.transfer?.offer == transfer.offer
    and identical(@after.transfer?.draft, some(transfer.draft))
}

// A chunk that has the first missing byte is never put aside, however much of it is old.
spec fn Receipt.first_missing_byte_is_taken(self, chunk: Chunk) -> Bool {
  transfer = @before.transfer else return true
  not transfer.goes_on_with(chunk) or @outcome is none | some(:accepted | :published)
}

// An accepted chunk counts up to its last byte, and then over only bytes that were held.
spec fn Receipt.accepted_chunk_counts(self, chunk: Chunk) -> Bool {
  if @outcome != :accepted { return true }
  end = chunk.offset + chunk.bytes.size
  @before.transfer is some(earlier)
    and @after.transfer is some(transfer)
    and transfer.draft.bytes_received >= end
    and every offset in end..transfer.draft.bytes_received { earlier.has_held(offset) }
}

// An early chunk is kept just if it ends within the stream and the window.
spec fn Receipt.early_chunk_is_held_if_it_fits(self, chunk: Chunk) -> Bool {
  earlier = @before.transfer else return true
  if chunk.tag != earlier.tag or chunk.offset <= earlier.draft.bytes_received { return true }

  end = chunk.offset + chunk.bytes.size
  if end > min(earlier.offer.size, earlier.draft.bytes_received + @before.window) {
    @outcome == :early
  } else if every offset in chunk.offset..end { earlier.has_held(offset) } {
    @outcome == :duplicate
  } else {
    @outcome == :held and @after.transfer is some(transfer) and every offset in chunk.offset..end {
      earlier.has_held(offset) or transfer.held.holds(offset, chunk.bytes[offset - chunk.offset])
    }
  }
}

spec fn Receipt.chunk_only_publishes_what_was_offered(self) -> Bool {
  @outcome != :published or @after.exposed == @before.transfer?.offer.target
}

// Whether the chunk belongs to this stream, and has its first missing byte.
spec fn Transfer.goes_on_with(self, chunk: Chunk) -> Bool {
  chunk.tag == @tag and chunk.offset <= @draft.bytes_received < chunk.offset + chunk.bytes.size
}
