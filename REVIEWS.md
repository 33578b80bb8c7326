# Reviews

## 2027-01-07, of f3b8227
Found one bug. Settings are the defaults, and the disk has 2,000,000,000 sectors. A *full* request has 16,384.

### Bug: an ordinary task waits for an urgent recorder's whole backlog, while an urgent viewer watches live
**Input.** Add P and Q as urgent, and then A as ordinary. Every command takes 12 ms. At 0 s, before the first dispatch:
1. P submits N full writes, at sectors 0, 100,000, 200,000 and so on.
2. A reads the first 8 sectors of the last of those.
3. P submits a full write at 1,100,000,000, and Q reads the same sectors.

Whenever Q's read completes, and before the next dispatch, repeat step 3 at 20,000 sectors further on.

**The right answer.** A's delay doesn't depend on N. Rule 6 in NOTES.md says that a wait "doesn't grow with another task's backlog, except for the requests in it that are in some task's way". At most two of P's requests are in anyone's way at a time: the one that A follows, and the one that Q follows. Rule 11 says that rule 6 comes first, and the latest ticket confirms that an urgent task hurries what's only in an ordinary task's way.

**What it did.** A's read ran only after all N writes.

| N | 10 | 100 | 1,000 | 10,000 |
|-|-:|-:|-:|-:|
| A's delay | 396 ms | 3.636 s | 36.036 s | 360.036 s |
| Without step 3 | 48 ms | 48 ms | 48 ms | 48 ms |

It also happens with ordinary footage, on a disk with 12 ms seeks and 300,000 sectors a second. P's backlog was contiguous, and every 33 ms P wrote the next 512 live sectors and Q read them. Behind 256 MiB, A waited 3.3 s, and behind 2.5 GiB it waited 33 s. With P ordinary, it waited 140 ms behind either.

### For the owner to decide
These are all as README.md or NOTES.md says, so they aren't counted as bugs.
- **Canceling doesn't avoid the quadratic load.** A task queued 10,000 small writes in a 1 GiB file. An urgent viewer read all of the file and canceled, 10,000 times, with no dispatch between. That took 23 s and 946 MB, though the viewer never had more than one read unfinished. Without the cancels, an ordinary reader took 4 s and as much memory.
- **A change of class wipes out a debt.** A task read 1 GiB beside a busy one, and its next read was the 130th command. If it was first made urgent and then ordinary again, that read was the 3rd. This matters if tasks may choose their own class.
- **Being urgent is no help against requests that are larger than the budget.** Beside an ordinary task that makes 64 MiB reads, an urgent reader that asks for 128 KiB at a time got 11% of the sectors and waited up to 462 ms, just as an ordinary one did.
- **Another disk's task id can now cancel reads.** Given the first id of a second scheduler, `cancel_reads` took the read of this scheduler's first task. README.md's limit only speaks of charging the wrong task.

### What else was tried, and found nothing
- 1,500 random runs of 200,000 steps, from a separate program that imports the package. They had unaligned requests of 1 to 400,000,000 sectors, up to 400 unfinished, both classes, removals and 31 million canceled reads. Each request came back once, none overtook one that it clashed with, each cancel returned just its task's unstarted reads, and the disk was never idle with work left.
- 400 more traces with cancels and debts, compared with the plain version.
- Nine loads meant to be slow, at 20,000 and ten times that. They included canceling from behind a chain of writes, from under a whole-disk write and ahead of many writes, and a new task for each cancel. None took over half a second.
- README.md's example runs, and the demo prints the figures that it shows.

## 2027-01-07, of 99c48eb
Found no new bug. The code hasn't changed, so the one above is still open.

### For the owner to decide
README.md, NOTES.md or a ticket allows each of these, so they aren't counted as bugs. Settings are the defaults. A command takes its time at 300,000 sectors a second, plus 12 ms unless it starts where the last one ended.
- **A cancel doesn't help a viewer that skips through footage that's still queued.** A recorder queued 256 MiB in contiguous writes of 512 sectors. An urgent viewer submitted a read of each, canceled, and then read only the last. That took 1.76 s, which is the stall that the ticket set out to remove, against 33 ms if it had never read ahead. Behind 2.5 GiB it took 17.5 s. The ticket says that those writes stay in the way.
- **One viewer can make another wait for a recorder's whole backlog.** A recorder queued 320 contiguous full writes (2.5 GiB), and B read 8 sectors of the last. C read 8 sectors of every second write, from the start, with two reads unfinished at a time. B waited 23 s, or 15 s with B and C urgent, against 79 ms without C. Ten times the backlog took ten times as long. Hurried requests go from the oldest on, so each of C's later reads gets ahead of B's.
- **An urgent task's debt can outlast an hour of quiet.** Urgent P read 1 GiB, and an ordinary task then kept the disk busy for an hour. Urgent Q submitted 2,000 scattered small reads, and P's next small read waited 19.7 s. It waited 132 ms if its first read was only a full one.
- **A task can wait out another's debt.** A read 1 GiB and had a small read queued, beside a task with 2,000 scattered reads. C's write to the sectors of that small read waited 17 s, and one to the next 8 sectors waited 144 ms.
- **Being urgent can be slower.** Beside a busy ordinary task, a viewer read 8 sectors of a recorder's 1 GiB write. Once that had completed, an urgent viewer waited 2.3 s more, and an ordinary one 79 ms. README.md's limit only warns of large *urgent* requests.
- **A reader whose reads overlap by a sector is treated as seeking.** That happens when frames don't end on sector boundaries. Beside a busy task, an urgent player read 256 sectors at a time, with pauses of 0.5 ms, and got 50% of the sectors. If each read began in the last sector of the one before, it got 1.5%, was never waited for, and had 755 of its 756 turns charged as wasted.
- **The quadratic load needs no writes and no deep queue.** One task first queued and drained 10,000 scattered reads. Then it read two 1 GiB files whole, by turns and four deep, with one new small read in the first file for each. Fewer than ten requests were ever unfinished, yet 10,000 rounds took 0.3 s of processor time, 30,000 took 3.4 s and 100,000 took 40 s. The 100,000 took 0.7 s without the earlier burst, and 22 ms with the small reads elsewhere. README.md doesn't say that requests that have long finished still count.

### What else was tried, and found nothing
- 10,000 random runs of 100,000 steps from an outside caller, with drives, settings and requests of 1 to 2^63 - 1 sectors. They had backward readers, cancels, changes of class, removals, removed tasks' ids, repeated completions and copies of the scheduler. After every step, each task's counts, delays, waits, shares and learned history matched the caller's own books. `running_requests` always covered its command exactly, overlaps kept their order, and all 2 million waits kept rule 3.
- Five loads of one to four million requests, which included identical reads, a stride chosen to collide in the hash, and backward and interleaved merges with `max_merge` at 2^30. The slowest took 3 µs a request.
- Ten million cancels, with and without a new task for each, took no more than 13 MB.
- A program that imports the package passes `stet release`.
