# Reviews

## 2027-01-07, of f3b8227
Found one bug. Settings are the defaults, and the disk has 2,000,000,000 sectors. A *full* request has 16,384.

### Bug: an ordinary task waits for an urgent recorder's whole backlog, while an urgent viewer watches live
**Input.** Add P and Q as urgent, and then A as ordinary. Every command takes 12 ms. At 0 s, before the first dispatch:
1. P submits N full writes, at sectors 0, 100,000, 200,000 and so on.
2. A reads the first 8 sectors of the last of those.
3. P submits a full write at 1,100,000,000, and Q reads the same sectors.

Whenever Q's read completes, and before the next dispatch, repeat step 3 at 20,000 sectors further on.

**The right answer.** A's delay doesn't depend on N. Rule 6 in NOTES.md says that a wait "doesn't grow with another task's backlog, except for the requests in it that are in some task's way". At most two of P's requests are in anyone's way at a time: the one that A follows, and the one that Q follows. Rule 11 says that rule 6 comes first, and the latest ticket confirms that an urgent task hurries what's only in an ordinary task's way.

**What it did.** A's read ran only after all N writes.

| N | 10 | 100 | 1,000 | 10,000 |
|-|-:|-:|-:|-:|
| A's delay | 396 ms | 3.636 s | 36.036 s | 360.036 s |
| Without step 3 | 48 ms | 48 ms | 48 ms | 48 ms |

It also happens with ordinary footage, on a disk with 12 ms seeks and 300,000 sectors a second. P's backlog was contiguous, and every 33 ms P wrote the next 512 live sectors and Q read them. Behind 256 MiB, A waited 3.3 s, and behind 2.5 GiB it waited 33 s. With P ordinary, it waited 140 ms behind either.

### For the owner to decide
These are all as README.md or NOTES.md says, so they aren't counted as bugs.
- **Canceling doesn't avoid the quadratic load.** A task queued 10,000 small writes in a 1 GiB file. An urgent viewer read all of the file and canceled, 10,000 times, with no dispatch between. That took 23 s and 946 MB, though the viewer never had more than one read unfinished. Without the cancels, an ordinary reader took 4 s and as much memory.
- **A change of class wipes out a debt.** A task read 1 GiB beside a busy one, and its next read was the 130th command. If it was first made urgent and then ordinary again, that read was the 3rd. This matters if tasks may choose their own class.
- **Being urgent is no help against requests that are larger than the budget.** Beside an ordinary task that makes 64 MiB reads, an urgent reader that asks for 128 KiB at a time got 11% of the sectors and waited up to 462 ms, just as an ordinary one did.
- **Another disk's task id can now cancel reads.** Given the first id of a second scheduler, `cancel_reads` took the read of this scheduler's first task. README.md's limit only speaks of charging the wrong task.

### What else was tried, and found nothing
- 1,500 random runs of 200,000 steps, from a separate program that imports the package. They had unaligned requests of 1 to 400,000,000 sectors, up to 400 unfinished, both classes, removals and 31 million canceled reads. Each request came back once, none overtook one that it clashed with, each cancel returned just its task's unstarted reads, and the disk was never idle with work left.
- 400 more traces with cancels and debts, compared with the plain version.
- Nine loads meant to be slow, at 20,000 and ten times that. They included canceling from behind a chain of writes, from under a whole-disk write and ahead of many writes, and a new task for each cancel. None took over half a second.
- README.md's example runs, and the demo prints the figures that it shows.
