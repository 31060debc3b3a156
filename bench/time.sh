#!/bin/sh
# Times builds on the load of bench/load.py: `sh bench/time.sh PROGRAM...`. It prints the best of
# RUNS runs, and needs 2 GB of disk. JOBS picks some of the four jobs.
set -eu
work=$(mktemp -d)
trap 'rm -r "$work"' EXIT
python3 "$(dirname "$0")/load.py" 150 > "$work/short.show"
python3 "$(dirname "$0")/load.py" 1500 > "$work/long.show"

timed() { /usr/bin/time -a -o "$work/times" -f '%e s, %U user, %S system, %M KB' "$program" "$@"; }
discarded() { timed timeline "$work/long.show" > /dev/null; }
piped() { timed timeline "$work/long.show" | cat > /dev/null; }
saved() { timed timeline "$work/long.show" > "$work/out"; }
pictures() { timed pictures "$work/short.show" "$work/out" --every 500; }

for job in ${JOBS:-discarded piped saved pictures}; do
  for program; do
    for _ in $(seq "${RUNS:-5}"); do
      $job
      rm -rf "$work/out"
    done
    echo "$job, $program: $(sort -n "$work/times" | head -1)"
    rm "$work/times"
  done
done
