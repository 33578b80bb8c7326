# Notes

## Rules that must always hold
1. Every request that I submit comes back to me exactly once, even if it was merged. It completes, unless it's a read that I cancel, and then it never reaches the disk. My cancel never takes away a write, or another task's request.
2. If two requests overlap and either one writes, the earlier finishes before the later starts, whichever tasks and classes they came from. A canceled read is finished, so nothing waits for it.
3. The disk is kept idle only for a task whose reads have been sequential, and never for longer than the limit that I set.
4. A task that wastes its turn seeking is charged its whole budget. A turn is wasted if the task's own seeks took longer than moving its data, by the drive's figures. The seek back to where the task left off isn't its own, since another task moved the head.
5. A turn never moves more than its budget, unless it's a single request that's larger.
6. No task can keep mine off the disk, whether mine is ordinary, urgent or a borrower. My request's wait doesn't grow with another task's backlog, except for the requests in it that were in the way once mine had been submitted. Tasks of one class that stay busy are charged equally, leaving out borrowed turns, to within two budgets, or two requests if those are larger. A task is busy while it has the turn, or a request that isn't held. So a reader is quiet between its reads, and so is a task whose requests are all held.
7. Hurrying wins a task no extra turn but a borrowed one, and never keeps its other requests from completing. A cancel never stops a request being hurried while another task's request still has to follow it.
8. Once `dispatch` has answered idle, no task is further back than one that has just had a full turn, in either line. The same holds in a line that's empty when a turn starts from the other.
9. Dispatch takes logarithmic time, however many tasks and requests are waiting. No other call has to, but the only quadratic load is the one that README.md names. A read may pay for each write that it puts in the way, and its cancel for each that it takes out, so long as README.md says so.
10. While an ordinary task stays busy, urgent and borrowed turns together are charged at most the ratio times the sum of one budget and the ordinary turns' charges, plus one turn's charge.
11. My urgent request's wait doesn't grow with the number of ordinary tasks or with their backlogs, except for requests in an urgent task's way. An urgent task still gives some of its turns to its requests that are only in ordinary tasks' way, since rule 6 comes first.

## Other rules
- Only requests of the same operation are merged, and never past the budget. A read may miss a merge if another read of that task overlaps its neighbor.
- A request's age, for finding the oldest, counts from when nothing held it any more. A merged command is as old as its oldest request. Writes that one cancel frees join their queues in the order that they were submitted.
- If several of a task's reads start at the nearest sector below a sweep, only the one that was queued there first can be taken for following on.
- A new task starts as if it had just had a full turn. A quiet task saves up nothing. Both hold in each line.
- A task that has unfinished requests is refused even the class that it has. A change of class keeps its place on the disk, so it can't hide a seek.
- Borrowers that one request brings into line join it from the one with the oldest request on.
- A task joins and leaves no line during its own turn. So a borrower keeps its place in the ordinary line if it has anything to run when the borrowed turn ends.
- A task keeps its place in a line if a cancel leaves it anything to run from there, even a write that only the canceled reads were holding.
- Whether a write is held, and what it's merged with, is judged as a cancel finds it. So one that the same cancel frees stays in the way.
- A wait is no longer than the drive's seek time, and never outlasts the turn. The disk doesn't wait if the budget has no room for another command like the last, or if the task has a request that's held behind another task's. It may wait, or go on waiting, for a reader that has just canceled.
- A pause runs from the completion that leaves a task with no unfinished read until it submits another. Writes play no part in a task's history.
- A turn lasts until the `dispatch` that ends it, so a driver that asks late adds to that task's charge.
- A task's shares are of all the work since the scheduler was made, including that of removed tasks. Its disk time includes the waits for it.
- Time starts at 0s and can't go back. A call with an earlier time is refused.
- The scheduler doesn't know whether a command succeeded. The driver completes it either way, and tells its own callers.
