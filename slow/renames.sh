#!/bin/bash
# Checks that twice the samples take about twice the processor time, while 300 threads keep taking
# new names. It takes over a minute, and needs an otherwise idle machine:
#     stet build && PROGRAM=tmp/main slow/renames.sh
set -eu

work=$(mktemp -d)
server=
trap '[ -z "$server" ] || kill -9 $server; rm -r "$work"' EXIT
cc -O1 -pthread -o "$work/workload" "$(dirname "$0")/../test/workload.c"
mkfifo "$work/started"

# Sets `seconds` to the processor time of a checkup with these options. Each gets a new workload,
# since that ends after a minute.
measure() {
  "$work/workload" tagged 300 > "$work/started" &
  server=$!
  read -r _ < "$work/started"
  TIMEFORMAT='%U %S'
  seconds=$({ time "$PROGRAM" "$server" -i 20ms "$@" > "$work/report"; } 2>&1 | awk '{ print $1 + $2 }')
  kill -9 "$server" 2> /dev/null || true
  wait "$server" 2> /dev/null || true
  server=
  grep -q ": $2 samples in " "$work/report" || { echo "$* didn't finish in a minute"; exit 1; }
}

compare() {
  measure -n 300 "$@"
  shorter=$seconds
  measure -n 600 "$@"
  echo "300 samples took ${shorter}s and 600 took ${seconds}s, with ${*:-no pattern}"
  awk "BEGIN { exit !($seconds <= 2.5 * $shorter) }"
}

compare --pool 'worker-*'
[ "$(sed -n '/^POOL/,/^BUSY/p' "$work/report" | sed '1d; $d; s/  .*//' | sort | xargs)" = \
  "worker-* workload (main)" ]
compare
