// Keeps overlapping requests in order, with first-come, first-served locks on ranges of sectors.
// Reads share a range, and a write has it alone.
//
// The sectors that are in use are cut into pieces, so that each request covers whole pieces, and
// each piece has its own line. A request joins all of its lines at once, so the oldest request is
// always at the front of all of its own, and there can't be a deadlock. A thousand writes to one
// block make one line, and not half a million pairs.
import ./batch { BatchId }
import ./forest { Forest, Item, Tree }
import ./request { Access, Operation, Sector }

// A canceled read's places are left in their lines, since finding them would take too long. Its id
// may be reused by then, so they're known to be stale by their generation.
type Waiter { id: BatchId, generation: u32 }

// What's known of the latest request to have an id.
type Applicant {
  operation: Operation = :read,
  missing: u32 = 0,     // How many lines it's still in.
  generation: u32 = 0,  // How many held reads with this id have been canceled.
}

// A piece's key in the tree is its first sector. It's removed as soon as nobody holds it.
type Piece { end: Sector, held_for: Operation, holders: u32, line: Deque<Waiter> }

pub type Locks {
  forest: Forest,
  tree: Tree,
  pieces: List<Piece> = [],
  vacant_pieces: List<Item> = [],
  applicants: List<Applicant> = [],
}

pub fn Locks.new() -> Locks { Locks { forest: Forest.new(), tree: Tree.new() } }

// Returns true if the request may run now. Otherwise a later `release` will report it.
pub simd fn Locks.acquire(edit self, id: BatchId, access: Access) -> Bool {
  if id >= @applicants.size { @applicants.grow_to(Int(id) + 1, Applicant {}) }
  waiter = Waiter { id, generation: @applicants[id].generation }
  var at = access.start, cursor = @forest.seek(@tree, at), missing = u32(0)
  if @forest.before(cursor) is some(below) and @pieces[below.item].end > at {
    @split(below.item, at)
    cursor = @forest.seek(@tree, at)
  }

  loop {
    next = @forest.after(cursor)
    if next is some(entry) and entry.key == at {
      if @pieces[entry.item].end > access.end { @split(entry.item, access.end) }
      if not @pieces[entry.item].join(waiter, access.operation) { missing += 1 }
      at = @pieces[entry.item].end
      if at == access.end { break }
      cursor = @forest.step(cursor)
    } else {
      end = min(next?.key else access.end, access.end)
      @insert(at, Piece { end, held_for: access.operation, holders: 1, line: Deque() })
      at = end
      if at == access.end { break }
      cursor = @forest.seek(@tree, at)
    }
  }

  @applicants[id] = Applicant {
    operation: access.operation,
    missing,
    generation: waiter.generation,
  }

  missing == 0
}

// Gives up a finished batch's locks, and adds each request that may now run to `freed`. The batch
// may have been merged from several that took their locks separately.
pub simd fn Locks.release(edit self, access: Access, edit freed: List<BatchId>) {
  @give_up(access, edit freed, _ => true)
}

// Gives up a held read's locks and its places in line, and adds each request that may now run to
// `freed`. `is_later` says whether another held request came after it.
pub inline fn Locks.withdraw(
  edit self,
  id: BatchId,
  access: Access,
  edit freed: List<BatchId>,
  is_later: fn(BatchId) -> Bool,
) {
  require access.operation is :read

  @applicants[id].generation += 1

  // If reads share a piece, its line starts with a write, and they're those that came before that.
  @give_up(access, edit freed, piece => {
    piece.held_for is :read and (piece.line.first().map(write => is_later(write.id)) else true)
  })
}

// Gives up each piece under a request that it `holds`.
inline fn Locks.give_up(
  edit self,
  access: Access,
  edit freed: List<BatchId>,
  holds: fn(Piece) -> Bool,
) {
  var cursor = @forest.seek(@tree, access.start)
  loop {
    item = @forest.after(cursor)?.item else panic("a request's pieces stay until it's released")
    edit piece = @pieces[item]
    if holds(piece) { piece.holders -= 1 }
    while piece.admit_next(@applicants) is some(admitted) {
      @applicants[admitted].missing -= 1
      if @applicants[admitted].missing == 0 { freed.push(admitted) }
    }

    if piece.holders == 0 { @vacant_pieces.push(@forest.remove(edit @tree, cursor)) }
    if piece.end == access.end { return }
    cursor = if piece.holders == 0 { @forest.seek(@tree, piece.end) } else { @forest.step(cursor) }
  }
}

// Cuts a piece in two at a sector. Everyone in its line is now in both.
fn Locks.split(edit self, item: Item, sector: Sector) {
  @pieces[item].line.retain(waiter => not waiter.is_stale(@applicants))
  upper = copy @pieces[item]
  @pieces[item].end = sector
  for waiter in upper.line { @applicants[waiter.id].missing += 1 }
  @insert(sector, upper)
}

simd fn Locks.insert(edit self, start: Sector, take piece: Piece) {
  var item = u32.of(@pieces.size) else panic("there are fewer than 2^32 pieces")
  if @vacant_pieces.pop() is some(vacant) {
    item = vacant
    @pieces[item] = piece
  } else {
    @pieces.push(piece)
  }

  @forest.insert(edit @tree, @forest.seek(@tree, start), start, item)
}

fn Waiter.is_stale(self, applicants: [Applicant]) -> Bool {
  @generation != applicants[@id].generation
}

fn Piece.has_room_for(self, operation: Operation) -> Bool {
  @holders == 0 or (@held_for is :read and operation is :read)
}

// Returns true if the request now holds the piece, and false if it's in line.
fn Piece.join(edit self, waiter: Waiter, operation: Operation) -> Bool {
  if @line.is_empty() and @has_room_for(operation) {
    @holders += 1
    return true
  }

  @line.push_back(waiter)
  false
}

fn Piece.admit_next(edit self, applicants: [Applicant]) -> BatchId? {
  while (try @line.first()).is_stale(applicants) { @line.pop_front() }
  waiter = copy @line[0]
  operation = applicants[waiter.id].operation
  if not @has_room_for(operation) { return none }
  @line.pop_front()
  @held_for = operation
  @holders += 1
  waiter.id
}
