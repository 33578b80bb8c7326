// Keeps overlapping requests in order, with first-come, first-served locks on ranges of sectors.
// Reads share a range, and a write has it alone.
//
// The sectors that are in use are cut into pieces, so that each request covers whole pieces, and
// each piece has its own waitlist. A request joins all of its waitlists at once, so the oldest
// request is always at the front of all of its own, and there can't be a deadlock. A thousand
// writes to one block make one waitlist, and not half a million pairs.
import ./batch { BatchId }
import ./forest { Forest, Item, Tree }
import ./request { Access, Operation, Sector }

// A request waits under its id's ticket. A canceled read's places are left where they are,
// since finding them would take too long. So its ticket is void, and its id gets a new one.
type TicketId = u32

// `missing` is how many waitlists it still has to get through.
type Ticket { id: BatchId, missing: u32 = 0 }

type Waiter { ticket: TicketId, operation: Operation }

// A piece's key in the tree is its first sector. It's removed as soon as nobody holds it.
type Piece { end: Sector, held_for: Operation, holders: u32, waitlist: Deque<Waiter> }

pub type Locks {
  forest: Forest,
  tree: Tree,
  pieces: List<Piece> = [],
  vacant_pieces: List<Item> = [],
  tickets: List<Ticket> = [],
  ticket_of: List<TicketId> = [],  // For each id.
}

pub fn Locks.new() -> Locks { Locks { forest: Forest.new(), tree: Tree.new() } }

// Returns true if the request may run now. Otherwise a later `release` will report it.
pub simd fn Locks.acquire(edit self, id: BatchId, access: Access) -> Bool {
  while id >= @ticket_of.size { @ticket_of.push(@new_ticket(u32(@ticket_of.size))) }
  ticket = @ticket_of[id]
  var at = access.start, cursor = @forest.seek(@tree, at), missing = u32(0)
  if @forest.before(cursor) is some(below) and @pieces[below.item].end > at {
    @split(below.item, at)
    cursor = @forest.seek(@tree, at)
  }

  loop {
    next = @forest.after(cursor)
    if next is some(entry) and entry.key == at {
      if @pieces[entry.item].end > access.end { @split(entry.item, access.end) }
      if not @pieces[entry.item].join(ticket, access.operation) { missing += 1 }
      at = @pieces[entry.item].end
      if at == access.end { break }
      cursor = @forest.step(cursor)
    } else {
      end = min(next?.key else access.end, access.end)
      @insert(at, Piece { end, held_for: access.operation, holders: 1, waitlist: Deque() })
      at = end
      if at == access.end { break }
      cursor = @forest.seek(@tree, at)
    }
  }

  @tickets[ticket].missing = missing
  missing == 0
}

// Gives up a finished batch's locks, and adds each request that may now run to `freed`. The batch
// may have been merged from several that took their locks separately.
pub simd fn Locks.release(edit self, access: Access, edit freed: List<BatchId>) {
  @give_up(access, edit freed, (_, _) => true)
}

// Gives up a held read's locks and its places on the waitlists, and adds each request that may now
// run to `freed`. `is_later` says whether another held request came after it.
pub inline fn Locks.withdraw(
  edit self,
  id: BatchId,
  access: Access,
  edit freed: List<BatchId>,
  is_later: fn(BatchId) -> Bool,
) {
  require access.operation is :read

  @tickets[@ticket_of[id]].missing = 0
  @ticket_of[id] = @new_ticket(id)

  // If reads share a piece, its waitlist starts with a write, and they're those that came before
  // that.
  @give_up(access, edit freed, (piece, tickets) => {
    if piece.held_for is :write { return false }
    write = piece.waitlist.first() else return true
    is_later(tickets[write.ticket].id)
  })
}

// Gives up each piece under a request that it `holds`.
inline fn Locks.give_up(
  edit self,
  access: Access,
  edit freed: List<BatchId>,
  holds: fn(Piece, [Ticket]) -> Bool,
) {
  var cursor = @forest.seek(@tree, access.start)
  loop {
    item = @forest.after(cursor)?.item else panic("a request's pieces stay until it's released")
    edit piece = @pieces[item]
    if holds(piece, @tickets) { piece.holders -= 1 }
    while piece.admit_next() is some(admitted) {
      edit ticket = @tickets[admitted]
      if ticket.is_void() {
        piece.holders -= 1
        continue
      }

      ticket.missing -= 1
      if ticket.missing == 0 { freed.push(ticket.id) }
    }

    if piece.holders == 0 { @vacant_pieces.push(@forest.remove(edit @tree, cursor)) }
    if piece.end == access.end { return }
    cursor = if piece.holders == 0 { @forest.seek(@tree, piece.end) } else { @forest.step(cursor) }
  }
}

// Cuts a piece in two at a sector. Everyone on its waitlist is now on both.
fn Locks.split(edit self, item: Item, sector: Sector) {
  edit lower = @pieces[item]

  // A copy of the waitlist would take as much room as it did at its longest, void tickets and all.
  var waitlist = Deque<Waiter>()
  for waiter in lower.waitlist {
    edit ticket = @tickets[waiter.ticket]
    if ticket.is_void() { continue }
    ticket.missing += 1
    waitlist.push_back(waiter)
  }

  lower.waitlist = waitlist
  upper = copy lower
  lower.end = sector
  @insert(sector, upper)
}

fn Locks.new_ticket(edit self, id: BatchId) -> TicketId {
  @tickets.push(Ticket { id })
  u32.of(@tickets.size - 1) else panic("there are fewer than 2^32 tickets")
}

simd fn Locks.insert(edit self, start: Sector, take piece: Piece) {
  var item = u32.of(@pieces.size) else panic("there are fewer than 2^32 pieces")
  if @vacant_pieces.pop() is some(vacant) {
    item = vacant
    @pieces[item] = piece
  } else {
    @pieces.push(piece)
  }

  @forest.insert(edit @tree, @forest.seek(@tree, start), start, item)
}

// Only ask this of a ticket that's on a waitlist.
fn Ticket.is_void(self) -> Bool { @missing == 0 }

fn Piece.has_room_for(self, operation: Operation) -> Bool {
  @holders == 0 or (@held_for is :read and operation is :read)
}

// Returns true if the request now holds the piece, and false if it has to wait.
fn Piece.join(edit self, ticket: TicketId, operation: Operation) -> Bool {
  if @waitlist.is_empty() and @has_room_for(operation) {
    @holders += 1
    return true
  }

  @waitlist.push_back(Waiter { ticket, operation })
  false
}

fn Piece.admit_next(edit self) -> TicketId? {
  waiter = copy try @waitlist.first()
  if not @has_room_for(waiter.operation) { return none }
  @waitlist.pop_front()
  @held_for = waiter.operation
  @holders += 1
  waiter.ticket
}
