#!/bin/sh
# Checks that the scheduler's work is logarithmic, by counting it. Unlike a time, the count is the
# same on every run. From 2^6 requests to 2^14, logarithmic work grows about 2.3 times, a square
# root 16 times and linear work 256 times.
set -eu

# Prints the work and the peak memory of each line on standard input.
costs() {
  stet eval "$1" --cost | awk '/ cost: / { print $2, $7 }'
}

# Takes a file and a list of its cases, and prints their names. It fails if there are none.
names() {
  stet eval "$1" "$2.map(case => case.name).join(\" \")" | sed -n 's/.* => "\(.*\)"$/\1/p' | grep .
}

scenes=$(names tests/work.tests 'Scene.all')
draining=$(names bench/loads.stet 'Load.all.filter(load => not load.cancels)')
canceling=$(names bench/loads.stet 'Load.all.filter(load => load.cancels)')

# Takes a title, the work with few requests waiting and with many, and how many times it may grow.
check() {
  if [ "$2" -le 0 ] || [ "$3" -gt $(($4 * $2)) ]; then
    echo "$1: the work grew from $2 to $3" >&2
    exit 1
  fi
}

# One dispatch costs the difference between a run that makes it and one that doesn't. A list is
# full at a power of two, or one less if its first item is unused.
for scene in $scenes; do
  for waiting in 16383 16384; do
    set -- $(printf "dispatch_at(:$scene, %s)\n" "64, 0" "64, 1" "$waiting, 0" "$waiting, 1" |
      costs tests/work.tests)
    check "dispatch at $scene" $(($3 - $1)) $(($7 - $5)) 4

    # Growing a list may copy all of it, which isn't counted as work.
    if [ "$8" -ne "$6" ]; then
      echo "dispatch at $scene: the memory grew from $6 to $8" >&2
      exit 1
    fi
  done
done

# The same number of requests make their whole trips, a few at a time and then all at once. This
# takes a load, how many a few is, and how many times the work may grow.
check_load() {
  set -- "$1" "$3" $(printf "time(:$1, %s, 16384)\n" "$2" 16384 | costs bench/loads.stet)
  check "the load $1" "$3" "$5" "$2"
}

for load in $draining; do
  if [ "$load" = urgent_overlaps ]; then
    # This one brings on the locks and both indexes by 2^12 requests, which is a step and not
    # growth. So it's measured from there, and four times as many mustn't double the work.
    check_load "$load" 4096 2
  else
    # The range locks and the index may take over, which doubles the work by itself.
    check_load "$load" 64 8
  fi
done

for load in $canceling; do
  check_load "$load" 64 4
done
