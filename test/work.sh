#!/bin/sh
# Checks that the scheduler's work is logarithmic, by counting it. Unlike a time, the count is the
# same on every run. From 2^6 requests to 2^14, logarithmic work grows about 2.3 times, a square
# root 16 times and linear work 256 times.
set -eu

# Prints the work and the peak memory of each line on standard input.
costs() {
  stet eval "$1" --cost | awk '/ cost: / { print $2, $7 }'
}

# Takes a title, the work at 2^6 and at 2^14, and how many times it may grow.
check() {
  if [ "$2" -le 0 ] || [ "$3" -gt $(($4 * $2)) ]; then
    echo "$1: the work grew from $2 to $3" >&2
    exit 1
  fi
}

# One dispatch costs the difference between a run that makes it and one that doesn't. A list is
# full at a power of two, or one less if its first item is unused.
for scene in many_tasks deep_sweep deep_start awaited_full awaited_huge many_debtors \
  hurried_next hurried_start borrowed_next borrowed_start leaves_ordinary leaves_urgent \
  empty_line overlapping_sweep shared_start; do
  for waiting in 16383 16384; do
    set -- $(printf "dispatch_at(:$scene, %s)\n" "64, 0" "64, 1" "$waiting, 0" "$waiting, 1" |
      costs tests/work.tests)
    check "dispatch at $scene" $(($3 - $1)) $(($7 - $5)) 4

    # Growing a list may copy all of it, which isn't counted as work.
    if [ "$8" -ne "$6" ]; then
      echo "dispatch at $scene: the memory grew from $6 to $8" >&2
      exit 1
    fi
  done
done

# The same number of requests make their whole trips, a few at a time and then all at once. Then the
# range locks and the index may take over, which doubles the work by itself.
for load in scattered sequential many_tasks one_block overlaps chain own_crowd \
  urgent_chain urgent_crowd borrowers; do
  set -- $(printf "time(:$load, %s, 16384)\n" 64 16384 | costs bench/loads.stet)
  check "the load $load" "$1" "$3" 8
done

# This one brings on the locks and both indexes by 2^12 requests, which is a step and not growth. So
# it's measured from there, and four times as many mustn't double the work.
set -- $(printf "time(:urgent_overlaps, %s, 16384)\n" 4096 16384 | costs bench/loads.stet)
check "the load urgent_overlaps" "$1" "$3" 2

# The same again for loads whose reads are canceled.
for load in read_ahead over_writes one_ring shared_block void_tickets skipping relay one_by_one; do
  set -- $(printf "time(:$load, %s, 16384)\n" 64 16384 | costs bench/loads.stet)
  check "the load $load" "$1" "$3" 4
done
