// Lists each task's held reads, so that a cancel can find them without looking at other requests.
// The links are apart from the batches, which have no room left in their cache line.
import ./batch { BatchId, no_batch }

data Neighbors { older: BatchId = no_batch, newer: BatchId = no_batch }

pub type HeldReads {
  newest: List<BatchId> = [],       // For each task.
  neighbors: List<Neighbors> = [],  // For each batch. Those of `no_batch` are never read.
}

pub fn HeldReads.new() -> HeldReads { HeldReads {} }

pub inline fn HeldReads.add(edit self, task: Size, id: BatchId) {
  if task >= @newest.size { @newest.grow_to(task + 1, no_batch) }
  if id >= @neighbors.size { @neighbors.grow_to(Int(id) + 1, Neighbors {}) }
  older = replace(edit @newest[task], id)
  @neighbors[older].newer = id
  @neighbors[id] = Neighbors { older }
}

pub inline fn HeldReads.remove(edit self, task: Size, id: BatchId) {
  Neighbors { older, newer } = @neighbors[id]
  @neighbors[older].newer = newer
  if newer == no_batch { @newest[task] = older } else { @neighbors[newer].older = older }
}

// Takes all of a task's, from the newest back.
pub fn HeldReads.take_all(edit self, task: Size) -> List<BatchId> {
  var ids = List<BatchId>()
  while @newest.get(task) is some(id) and id != no_batch {
    ids.push(id)
    @remove(task, id)
  }

  ids
}
