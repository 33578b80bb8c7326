// Chooses among the batches of one task's queue that are in another task's way. They go in the
// order that they came into it, except that an urgent task shares its turns between those that hold
// up urgent tasks and the rest. Borrowed turns play no part in that sharing.
import ./batch { BatchId, Batches, Whose }
import ./forest { Forest, Tree }
import ./settings { Class }

// All of a scheduler's tasks keep their trees in these. There's one for each way.
pub type Forests = [Forest; 2]

pub type Hurried {
  trees: [Tree; 2],  // Those in anyone's way, and those in an urgent task's. The keys are ranks.
  sharing: Sharing? = none,  // Only an urgent task has this.
}

// Whose way a turn clears first. It's urgent tasks', until that passes over the first batch in
// anyone's way, and then it's anyone's until that batch has run. So neither kind waits for all of
// the other. A turn keeps the choice that it started with.
data Sharing { this_turn: Whose = :urgent, next_turn: Whose = :urgent }

pub fn Hurried.new() -> Hurried { Hurried { trees: [Tree.new(); 2] } }

// Lets the next turn start as that of a new task of this class would.
pub fn Hurried.start_afresh(edit self, class: Class) {
  @sharing = if class is :urgent { Sharing {} } else { none }
}

pub inline fn Hurried.has_any_in(self, whose: Whose) -> Bool { not @trees[Int(whose)].is_empty() }

// Adds a batch to the tree of each way that it's in. Most are in nobody's, and so in no urgent one.
pub inline fn Hurried.add(edit self, id: BatchId, batches: Batches, edit forests: Forests) {
  if not batches.all[id].is_in_way(:anyone) { return }
  @add_to(id, :anyone, batches, edit forests)
  if batches.all[id].is_in_way(:urgent) { @add_to(id, :urgent, batches, edit forests) }
}

// Takes a batch out of the tree of each way that it's in.
pub inline fn Hurried.remove(edit self, id: BatchId, batches: Batches, edit forests: Forests) {
  if not batches.all[id].is_in_way(:anyone) { return }
  @remove_from(id, :anyone, edit forests)
  if batches.all[id].is_in_way(:urgent) { @remove_from(id, :urgent, edit forests) }
}

pub fn Hurried.add_to(
  edit self,
  id: BatchId,
  whose: Whose,
  batches: Batches,
  edit forests: Forests,
) {
  (way, rank) = (Int(whose), batches.rank(id, whose))
  edit forest = forests[way]
  forest.insert(edit @trees[way], forest.seek(@trees[way], rank), rank, id)
}

inline fn Hurried.remove_from(edit self, id: BatchId, whose: Whose, edit forests: Forests) {
  edit forest = forests[Int(whose)]
  forest.remove(edit @trees[Int(whose)], forest.find(id))
}

// Returns the batch that came into this way first.
pub inline fn Hurried.first_in(self, whose: Whose, forests: Forests) -> BatchId? {
  if not @has_any_in(whose) { return none }
  way = Int(whose)
  forests[way].after(forests[way].seek(@trees[way], 0))?.item
}

pub inline fn Hurried.start_turn(edit self) {
  if edit @sharing is some(sharing) { sharing.this_turn = sharing.next_turn }
}

// Returns the batch that the open turn should run next.
pub inline fn Hurried.choose(self, forests: Forests) -> BatchId? {
  is_urgent_first = @has_any_in(:urgent) and @sharing?.this_turn == :urgent
  @first_in(if is_urgent_first { :urgent } else { :anyone }, forests)
}

// Call this before a batch is taken out to run. Only running the first in one way passes the next
// turn to the other. Otherwise turns that start with the task's oldest batch, and have room for
// nothing else, could use up all that one of them gets.
pub inline fn Hurried.note_run(edit self, id: BatchId, forests: Forests) {
  var sharing = @sharing else return
  if id == @first_in(:anyone, forests) {
    sharing.next_turn = :urgent
  } else if id == @first_in(:urgent, forests) {
    sharing.next_turn = :anyone
  }

  @sharing = sharing
}
