// Keeps overlapping requests in order, with first-come, first-served locks on ranges of sectors.
// Reads share a range, and a write has it alone.
//
// The sectors that are in use are cut into pieces, so that each request covers whole pieces, and
// each piece has its own line. A request joins all of its lines at once, so the oldest request is
// always at the front of all of its own, and there can't be a deadlock. A thousand writes to one
// block make one line, and not half a million pairs.
import ./batch { BatchId }
import ./forest { Forest, Item, Tree }
import ./request { Access, Operation, Sector }

type Waiter { id: BatchId, operation: Operation }

// A piece's key in the tree is its first sector. It's removed as soon as nobody holds it.
type Piece { end: Sector, held_for: Operation, holders: u32, line: Deque<Waiter> }

pub type Locks {
  forest: Forest,
  tree: Tree,
  pieces: List<Piece> = [],
  vacant_pieces: List<Item> = [],
  missing: List<u32> = [],  // How many lines each request is still in.
}

pub fn Locks.new() -> Locks { Locks { forest: Forest.new(), tree: Tree.new() } }

// Returns true if the request may run now. Otherwise a later `release` will report it.
pub simd fn Locks.acquire(edit self, id: BatchId, access: Access) -> Bool {
  var at = access.start, cursor = @forest.seek(@tree, at), missing = u32(0)
  if @forest.before(cursor) is some(below) and @pieces[below.item].end > at {
    @split(below.item, at)
    cursor = @forest.seek(@tree, at)
  }

  loop {
    next = @forest.after(cursor)
    if next is some(entry) and entry.key == at {
      if @pieces[entry.item].end > access.end { @split(entry.item, access.end) }
      if not @pieces[entry.item].join(id, access.operation) { missing += 1 }
      at = @pieces[entry.item].end
      if at == access.end { break }
      cursor = @forest.step(cursor)
    } else {
      end = min(next?.key else access.end, access.end)
      @insert(at, Piece { end, held_for: access.operation, holders: 1, line: Deque() })
      at = end
      if at == access.end { break }
      cursor = @forest.seek(@tree, at)
    }
  }

  if id >= @missing.size { @missing.grow_to(Int(id) + 1, 0) }
  @missing[id] = missing
  missing == 0
}

// Gives up a finished batch's locks, and adds each request that may now run to `freed`. The batch
// may have been merged from several that took their locks separately.
pub simd fn Locks.release(edit self, access: Access, edit freed: List<BatchId>) {
  var cursor = @forest.seek(@tree, access.start)
  loop {
    item = @forest.after(cursor)?.item else panic("a request's pieces stay until it's released")
    edit piece = @pieces[item]
    piece.holders -= 1
    while piece.admit_next() is some(admitted) {
      @missing[admitted] -= 1
      if @missing[admitted] == 0 { freed.push(admitted) }
    }

    if piece.holders == 0 { @vacant_pieces.push(@forest.remove(edit @tree, cursor)) }
    if piece.end == access.end { return }
    cursor = if piece.holders == 0 { @forest.seek(@tree, piece.end) } else { @forest.step(cursor) }
  }
}

// Cuts a piece in two at a sector. Everyone in its line is now in both.
fn Locks.split(edit self, item: Item, sector: Sector) {
  upper = copy @pieces[item]
  @pieces[item].end = sector
  for waiter in upper.line { @missing[waiter.id] += 1 }
  @insert(sector, upper)
}

simd fn Locks.insert(edit self, start: Sector, take piece: Piece) {
  var item = u32.of(@pieces.size) else panic("there are fewer than 2^32 pieces")
  if @vacant_pieces.pop() is some(vacant) {
    item = vacant
    @pieces[item] = piece
  } else {
    @pieces.push(piece)
  }

  @forest.insert(edit @tree, @forest.seek(@tree, start), start, item)
}

fn Piece.has_room_for(self, operation: Operation) -> Bool {
  @holders == 0 or (@held_for is :read and operation is :read)
}

// Returns true if the request now holds the piece, and false if it's in line.
fn Piece.join(edit self, id: BatchId, operation: Operation) -> Bool {
  if @line.is_empty() and @has_room_for(operation) {
    @holders += 1
    return true
  }

  @line.push_back(Waiter { id, operation })
  false
}

fn Piece.admit_next(edit self) -> BatchId? {
  waiter = copy try @line.first()
  if not @has_room_for(waiter.operation) { return none }
  @line.pop_front()
  @held_for = waiter.operation
  @holders += 1
  waiter.id
}
