// Keeps overlapping requests in order, with first-come, first-served locks on ranges of sectors.
// Reads share a range, and a write has it alone.
//
// The sectors that are in use are cut into pieces, so that each request covers whole pieces, and
// each piece has its own line. A request joins all of its lines at once, so the oldest request is
// always at the front of all of its own, and there can't be a deadlock. A thousand writes to one
// block make one line, and not half a million pairs.
import ./batch { BatchId }
import ./request { Access, Operation }
import ./tree { Node, Tree }

type Waiter { id: BatchId, operation: Operation }

// A piece's key in the tree is its first sector. It's removed as soon as nobody holds it.
type Piece { end: Int, held_for: Operation, holders: Size, line: Deque<Waiter> }

// What a request has asked for. A split leaves the lower half in place, so its first piece stays
// the same.
type Ticket { first_piece: Node, end: Int, missing: Size }

// There's a ticket for each batch. Its `missing` is how many lines the request is still in.
pub type Locks { pieces: Tree<Piece>, tickets: List<Ticket> }

pub fn Locks.new() -> Locks { Locks { pieces: Tree.new(), tickets: [] } }

// Returns true if the request may run now. Otherwise a later `release` will report it.
pub fn Locks.acquire(edit self, id: BatchId, access: Access) -> Bool {
  (below, above) = @pieces.around(access.start)
  var previous = below, next = above, at = access.start
  if below is some(node) and @pieces.value(node).end > at { next = @split(node, at) }

  var ticket = Ticket { first_piece: 0, end: access.end, missing: 0 }
  while at < access.end {
    piece = if next is some(node) and @pieces.key(node) == at {
      if @pieces.value(node).end > access.end { _ = @split(node, access.end) }
      if not @pieces.value(node).join(id, access.operation) { ticket.missing += 1 }
      next = @pieces.next(node)
      node
    } else {
      end = if next is some(node) { min(@pieces.key(node), access.end) } else { access.end }
      held = Piece { end, held_for: access.operation, holders: 1, line: Deque() }
      @pieces.insert_after(previous, at, held)
    }

    if at == access.start { ticket.first_piece = piece }
    previous = piece
    at = @pieces.value(piece).end
  }

  @tickets.grow_to(Int(id) + 1, ticket)
  @tickets[id] = ticket
  ticket.missing == 0
}

// Passes a batch's locks to the one just below it, when the two are merged.
pub fn Locks.join(edit self, lower: BatchId, upper: BatchId) {
  @tickets[lower].end = @tickets[upper].end
}

// Gives up a finished request's locks, and adds each request that may now run to `freed`.
pub fn Locks.release(edit self, id: BatchId, edit freed: List<BatchId>) {
  end = @tickets[id].end
  var next: Node? = @tickets[id].first_piece
  loop {
    node = next else panic("a request's pieces stay until it's released")
    edit piece = @pieces.value(node)
    piece.holders -= 1
    while piece.admit_next() is some(admitted) {
      @tickets[admitted].missing -= 1
      if @tickets[admitted].missing == 0 { freed.push(admitted) }
    }

    is_last = piece.end == end
    is_unused = piece.holders == 0
    if not is_last { next = @pieces.next(node) }
    if is_unused { @pieces.remove(node) }
    if is_last { return }
  }
}

// Cuts a piece in two at a sector, and returns the upper half. Everyone in its line is now in both.
fn Locks.split(edit self, node: Node, sector: Int) -> Node {
  upper = copy @pieces.value(node)
  @pieces.value(node).end = sector
  for waiter in upper.line { @tickets[waiter.id].missing += 1 }
  @pieces.insert_after(node, sector, upper)
}

fn Piece.has_room_for(self, operation: Operation) -> Bool {
  @holders == 0 or (@held_for is :read and operation is :read)
}

// Returns true if the request now holds the piece, and false if it's in line.
fn Piece.join(edit self, id: BatchId, operation: Operation) -> Bool {
  if @line.is_empty() and @has_room_for(operation) {
    @holders += 1
    return true
  }

  @line.push_back(Waiter { id, operation })
  false
}

fn Piece.admit_next(edit self) -> BatchId? {
  waiter = copy try @line.first()
  if not @has_room_for(waiter.operation) { return none }
  @line.pop_front()
  @held_for = waiter.operation
  @holders += 1
  waiter.id
}
