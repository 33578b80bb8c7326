# Notes

## Open questions
- SPEC.md doesn't say when a turn counts as wasted. Here it's when the task's own seeks took longer than moving its data, by the drive's figures. The seek back to where the task left off isn't its own, since another task moved the head.
- SPEC.md doesn't say what a slow turn that isn't wasted costs. If it cost only its sectors, a few tasks with tiny sequential reads could keep a copy off the disk for many seconds. So every turn also costs at least the part of the budget that it used of the turn's time limit.
- SPEC.md gives no priorities and no queue depth. So all tasks have an equal claim, and the disk runs one command at a time.

## Rules that must always hold
1. Every request that I submit completes exactly once, even if it was merged.
2. If two requests overlap and either one writes, the earlier finishes before the later starts, whichever tasks they came from.
3. The disk is kept idle only for a task whose reads have been sequential, and never for longer than the limit that I set.
4. A task that wastes its turn seeking is charged its whole budget.
5. A turn never moves more than its budget, unless it's a single request that's larger.
6. No task can keep mine off the disk. Tasks that stay busy are charged equally, to within two budgets.
7. Dispatch takes logarithmic time, however many tasks and requests are waiting.
