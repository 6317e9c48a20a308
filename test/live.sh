#!/bin/sh
# Runs the built program, $PROGRAM, on real threads under the real scheduler.
set -eu

if ! command -v cc > /dev/null || [ ! -e /proc/self/schedstat ]; then
  echo "it needs a C compiler, and a Linux kernel that has schedstat" > "$SKIP_FILE"
  exit 0
fi

cc -O1 -pthread -o workload "$(dirname "$0")/workload.c"
mkfifo started
server= rival=
trap '[ -z "$server$rival" ] || kill -9 $server $rival' EXIT
one_processor=$(awk '/^Cpus_allowed_list/ { print $2 + 0 }' /proc/self/status)

start() {
  "$@" > started &
  server=$!
  read -r port < started
}

# Waits until no more than this many threads are runnable, as the rest are when they've just started.
settle() {
  while [ "$(cat /proc/"$server"/task/*/stat | grep -c ') R ')" -gt "$1" ]; do sleep 0.1; done
}

checkup() { "$PROGRAM" "$server" -i 20ms "$@" > report; }

stop() {
  kill -9 "$server"
  wait "$server" 2> /dev/null || true
  server=
}

failed() {
  echo "expected $1 in:"
  cat report
  exit 1
}

# Takes a pool's stem, its size, its suggested size and its diagnosis.
expect_row() { grep -Eq "^$1-\* +$2 .* $3  $4\$" report || failed "$*"; }

# Takes a pool's stem, and the first line in its list of other ends.
expect_end() { grep -A3 "^$1-\*: " report | grep -Fqx "    $2" || failed "$*"; }

start taskset -c "$one_processor" ./workload idle 300 disk 4 shard 8 spin 6
settle 6
checkup -n 100
expect_row idle 300 1 oversized
expect_row disk 4 6 saturated
expect_row shard 8 8 "unevenly loaded"
expect_row spin 6 1 "waiting for a processor"
grep -q "of 1.00 available" report || failed "one processor"

checkup -n 19
expect_row spin 6 - "too few samples"

kill -STOP "$server"
settle 0
checkup -n 25
expect_row idle 300 - "too few samples"
stop

# The main thread may use every processor, but the pool is pinned to one, which is busy.
start taskset -c "$one_processor" ./workload spin 1
rival=$server
start ./workload disk 2
for status in $(grep -l '^Name:.disk-' /proc/"$server"/task/*/status); do
  taskset -pc "$one_processor" "$(basename "$(dirname "$status")")" > /dev/null
done
checkup -n 100
grep -q "^  The processors that it may use had 0.00 to spare.$" report || failed "none to spare"
expect_row disk 2 3 saturated
stop
server=$rival rival=
stop

# One thread keeps changing pools. A pool's running time is an average over its own part of the
# checkup, so this only adds the two up roughly. Counting twice would double the sum.
start ./workload renamed 1
checkup -n 200
awk '/^Processors:/ { used = $2 }
  /^p[io]ng-\* / { pools += 1; running += $5 }
  END { exit !(pools == 2 && running > used * 0.75 && running < used * 1.25) }' report ||
  failed "the process's time, shared between ping-* and pong-*"
stop

# A busy thread calls exec, and so becomes the main thread, which has only ever slept.
start ./workload usurper 1
checkup -n 150
awk '/ \(main\) / { rows += 1; running += $6 } END { exit !(rows > 0 && running < 0.2) }' report ||
  failed "none of the usurper's time in the main thread's pool"
stop

# Threads end while their files are being read.
start ./workload spawner 40
checkup -n 100
grep -q "^job-\* " report || failed "a row for job-*"
! grep -q "couldn't be seen" report || failed "no unseen waits"
stop

# A stop makes a poll carry on under another call's number.
start ./workload db 8 handler 2 sender 2 poller 5 bystander 10
for _ in before after; do
  settle 0
  checkup -n 40
  expect_row db "8 +8.00 +8 +0.00 +0.00 +8.00" 8 "waiting on the network"
  expect_end db "100%  127.0.0.1:$port"
  expect_end handler "100%  clients of port $port"
  expect_end sender "100%  127.0.0.1:$port"
  expect_end poll-one "100%  unknown"
  expect_row poll-two "4 +0.00 +0 +0.00 +0.00 +0.00" 1 oversized
  expect_row bystander "10 +0.00 +0 +0.00 +0.00 +0.00" 1 oversized
  kill -STOP "$server"
  until grep -q ') T ' /proc/"$server"/stat; do sleep 0.1; done
  kill -CONT "$server"
done
stop

# Root has to give up its right to trace any process.
start ./workload secretive 8
settle 0
limited=
[ "$(id -u)" != 0 ] || limited="setpriv --inh-caps -sys_ptrace --bounding-set -sys_ptrace"
$limited "$PROGRAM" "$server" -i 20ms -n 20 > report
expect_row secretive "8 +0.00 +0 +0.00 +0.00 +-" 1 oversized
grep -q "^Some network waits couldn't be seen" report || failed "the line on unseen waits"
stop

start ./workload idle 3000 db 400
settle 0
checkup -n 20
expect_row db 400 400 "waiting on the network"
expect_row idle 3000 1 oversized

# The main thread matches the last pattern too. The second isn't UTF-8.
checkup -n 20 --pool 'i*-1*' --pool "$(printf 'gc\377*')" --pool 'd*-*' --pool '*'
expect_row 'd\*' 400 400 "waiting on the network"
grep -Eq '^i\*-1\* +1111 ' report || failed "a row for i*-1*"
grep -Eq '^\* +1889 ' report || failed "the other idle threads in *"
grep -Eq '^workload \(main\) +1 ' report || failed "the main thread by itself"
sed -n 3p report | grep -Fq "No thread's name matched \"gc�*\"." || failed "the line on gc"
stop
