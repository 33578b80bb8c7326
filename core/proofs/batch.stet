// The terms in which claims describe the batches.
part of batch

// A batch's place in the grid, and what it holds. Proofs look at these apart from the other fields,
// so that a change to a queue or a ring plainly leaves them alone.
pub spec data Links { previous: BatchId, next: BatchId }
pub spec data Content { access: Access, count: Int, held_since: Int?, ends: Ends }
pub spec data Ends { task: Int, first: PartId, last: PartId }

pub spec fn Batches.links(self) -> [Links] {
  @all.map(batch => Links { previous: batch.previous_in_cell, next: batch.next_in_cell })
}

pub spec fn Batches.contents(self) -> [Content?] { @all.map(batch => content_of(batch)) }

pub spec fn content_of(batch: Batch) -> Content? {
  if batch.count == 0 { return none }
  Content {
    access: Access { operation: batch.operation, start: batch.start, end: batch.end },
    count: batch.count,
    held_since: if batch.is_held { batch.age } else { none },
    ends: Ends { task: batch.task, first: batch.first, last: batch.last },
  }
}

// What a batch holds, or none if it's vacant.
pub spec fn Batches.content(self, id: BatchId) -> Content? {
  if id < @contents().size { @contents()[id] } else { none }
}

pub spec fn Batches.access_of(self, id: BatchId) -> Access? { @content(id)?.access }

pub spec fn Batches.is_held(self, id: BatchId) -> Bool {
  @content(id) is some(content) and content.held_since is not none
}

pub spec fn Batches.newest_age(self) -> Int { @ages }

// Whether these differ from the earlier batches only in their queues and rings.
pub spec fn Batches.are_as(self, before: Batches) -> Bool {
  @links() == before.links()
    and @contents() == before.contents()
    and @ages == before.ages
    and @chains == before.chains
    and @parts == before.parts
    and @next_parts == before.next_parts
    and @vacant_part == before.vacant_part
}

// The first batch is never used, no batch is empty, and a merged one keeps to the limit.
pub spec fn Batches.are_whole(self, max_sectors: Int) -> Bool {
  @are_chained() and every id: BatchId {
    if @content(id) is some(Content { access, count, held_since, .. }) {
      access.start < access.end
        and (count == 1 or access.end - access.start <= max_sectors)
        and (held_since else @ages) <= @ages
    }
  }
}

// Whether no batch would clash with a request for these sectors.
pub spec fn Batches.are_clear(self, operation: Operation, start: Int, end: Int) -> Bool {
  every id: BatchId {
    if @access_of(id) is some(other) { not other.clashes_with(operation, start, end) }
  }
}

// Whether a request of this age has to wait for this batch. A free batch must have come first, or
// it would be waiting itself.
pub spec fn Batches.holds_back(self, id: BatchId, access: Access, age: Int) -> Bool {
  @content(id) is some(other)
    and other.access.clashes_with(access.operation, access.start, access.end)
    and if other.held_since is some(since) { since < age }
}

// Whether this is a held request that nothing holds back any more.
pub spec fn Batches.may_free(self, id: BatchId) -> Bool {
  @content(id) is some(content)
    and content.held_since is some(age)
    and every other: BatchId { not @holds_back(other, content.access, age) }
}

// Whether these differ from the earlier batches only under one id.
pub spec fn Batches.has_changed(self, before: Batches, id: BatchId) -> Bool {
  every other: BatchId { other == id or @content(other) == before.content(other) }
}

pub spec fn Batches.keeps_held(self, before: Batches) -> Bool {
  every id: BatchId {
    if before.is_held(id) { @content(id) == before.content(id) }
  }
}

// Whether these are the earlier batches but for merges: the same requests are held, and the same
// sectors are read and written.
pub spec fn Batches.are_merged_from(self, before: Batches) -> Bool {
  @ages == before.ages
    and @have_kept(before)
    and @keeps_held(before)
    and before.keeps_held(self)
    and every other: Access {
      @are_clear(other.operation, other.start, other.end)
        == before.are_clear(other.operation, other.start, other.end)
    }
}

// A request, as a batch holds it.
pub spec data Stored { task: Int, operation: Operation, sector: Int, part: Part }

pub spec fn stored(task: Int, access: Access, part: Part) -> Stored {
  Stored { task, operation: access.operation, sector: access.start, part }
}

// For every possible batch, its parts and its requests. The first batch has the vacant parts.
spec type Chains { parts: List<List<PartId>>, requests: List<List<Stored>> }
  where parts.size == 1 << 32 and requests.size == 1 << 32

spec fn no_chains() -> Chains {
  claim every id: BatchId { result.parts[id].is_empty() }
  claim every requests in result.requests { requests.is_empty() }

  Chains {
    parts: range_list(0, 1 << 32).map(_ => List<PartId>()),
    requests: range_list(0, 1 << 32).map(_ => List<Stored>()),
  }
}

spec fn Chains.with_chain(self, id: BatchId, parts: [PartId], requests: [Stored]) -> Chains {
  Chains { parts: @parts.with_item_at(id, parts), requests: @requests.with_item_at(id, requests) }
}

spec fn Chains.with_vacant(self, parts: [PartId]) -> Chains {
  Chains { ..self, parts: @parts.with_item_at(no_batch, parts) }
}

// Puts these at the end of a batch's chain.
spec fn Chains.extended(self, id: BatchId, parts: [PartId], requests: [Stored]) -> Chains {
  @with_chain(id, @parts[id] + parts, @requests[id] + requests)
}

pub spec fn Batches.requests_in(self, id: BatchId) -> [Stored] { @chains.requests[id] }

// How many times this request is in any of the batches.
pub spec fn Batches.copies(self, request: Stored) -> Int {
  @chains.requests.sum(requests => requests.count_of(request))
}

// Whether these hold just the earlier batches' requests, and this one too.
pub spec fn Batches.have_gained(self, before: Batches, added: Stored) -> Bool {
  every request: Stored {
    @copies(request) == before.copies(request) + Int(request == added)
  }
}

// Whether they hold just the earlier batches' requests, but for those of this batch.
pub spec fn Batches.have_lost(self, before: Batches, id: BatchId) -> Bool {
  every request: Stored {
    @copies(request) == before.copies(request) - before.requests_in(id).count_of(request)
  }
}

pub spec fn Batches.have_kept(self, before: Batches) -> Bool {
  every request: Stored { @copies(request) == before.copies(request) }
}

// The links between the parts agree with the chains.
pub spec fn Batches.are_chained(self) -> Bool {
  @contents().size > 0
    and @content(no_batch) is none
    and @parts.size == @next_parts.size > 0
    and are_apart(@chains.parts, @parts.size)
    and are_linked(@chains.parts, @next_parts)
    and @vacant_part == (@chains.parts[no_batch].first() else no_part)
    and (if @chains.parts[no_batch].last() is some(last) { @next_parts.get(last) == no_part })
    and every id: BatchId { @is_chained(id) }
}

// No part is in two places.
spec fn are_apart(chains: [List<PartId>], parts: Int) -> Bool {
  opaque

  every a, chain in chains {
    every i, part in chain {
      0 < part < parts and every b, other in chains {
        every j, twin in other { twin != part or (a == b and i == j) }
      }
    }
  }
}

spec fn are_linked(chains: [List<PartId>], next_parts: [PartId]) -> Bool {
  opaque

  every chain in chains {
    every at in 1..chain.size { next_parts.get(chain[at - 1]) == chain[at] }
  }
}

spec fn Batches.is_chained(self, id: BatchId) -> Bool {
  (chain, requests) = (@chains.parts[id], @chains.requests[id])
  Content { access, count, ends, .. } =
    @content(id) else return requests.is_empty() and (id == no_batch or chain.is_empty())
  chain.size == count
    and requests.size == count
    and chain[0] == ends.first
    and chain[count - 1] == ends.last
    and are_stored(requests, chain, @parts)
    and are_tiles(requests, ends.task, access)
}

spec fn are_stored(requests: [Stored], chain: [PartId], parts: [Part]) -> Bool {
  opaque

  chain.size == requests.size
    and every at, request in requests { parts.get(chain[at]) == request.part }
}

// Whether these requests of one task lie end to end, and make up just this access.
spec fn are_tiles(requests: [Stored], task: Int, access: Access) -> Bool {
  opaque

  requests.first()?.sector == access.start and every at, request in requests {
    request.task == task
      and request.operation == access.operation
      and request.sector + request.part.sectors == (requests.get(at + 1)?.sector else access.end)
  }
}

// Whether the batches that were in use have the same neighbors in the grid.
pub spec fn Batches.keeps_links(self, before: Batches) -> Bool {
  every id: BatchId {
    before.content(id) is none or @links().get(id) == before.links().get(id)
  }
}

// Whether a batch is as it was, but for a new end and more requests.
pub spec fn Batches.has_grown(self, before: Batches, id: BatchId, end: Int) -> Bool {
  @content(id) is some(now)
    and before.content(id) is some(then)
    and now.access.operation == then.access.operation
    and now.access.start == then.access.start
    and now.access.end == end
    and now.held_since == then.held_since
}
