#!/bin/sh
# Runs the built program, $PROGRAM, on the examples and on runs too large for the other tests.
set -eu

expect_line() {
  grep -qE -- "$1" out || { echo "expected '$1', but got:"; tail -n 20 out; exit 1; }
}

examples=$(dirname "$0")/../examples

"$PROGRAM" run "$examples/crash.txt" > out
expect_line '^Final hosts +C[0-9]+ \[bob dee eve fay\]$'
expect_line '^Final roster +"March: Dee"'

"$PROGRAM" run "$examples/last-hosts.txt" > out
expect_line 'is refused: .* no host would be left'
expect_line '^Final hosts +C[0-9]+ \[cy\]$'
expect_line '^Final roster +"March: Ann"'

# Twenty newcomers join while all the founders leave, at the same moment.
{
  echo 'hosts ann bob cy'
  echo '0 ann write kept'
  for n in $(seq 20); do echo "0 n$n change +n$n -ann -bob -cy"; done
} | "$PROGRAM" run > out
expect_line '^Final hosts +C[0-9]+ \[(n[0-9]+ ){19}n[0-9]+\]$'
expect_line '^Final roster +"kept"'

# Twenty changes wait for a crashed host at once. Then it can still be replaced.
{
  echo 'hosts ann bob cy'
  echo '0 cy sleep'
  for n in $(seq 20); do echo "0 n$n change -ann"; done
  echo '20000 dee change +dee -bob -cy'
} | "$PROGRAM" run --brief > out
[ "$(grep -c 'is refused: too few of the remaining hosts answered' out)" = 20 ]
expect_line '^Final hosts: ann dee$'

# Five years of weekly sign-ups, in which members race for each slot and the hosts keep changing.
{
  echo 'hosts h0 ann bob'
  for n in $(seq 260); do
    time=$((n * 604800000))
    echo "$time dee take week-$n"
    echo "$time eve take week-$n"
    echo "$time h$n change +h$n -h$((n - 1))"
    echo "$((time + 60000)) ann free week-$n eve"
    echo "$((time + 120000)) dee take week-$n"
  done
} | "$PROGRAM" run > out
expect_line '^Final roster +the blank roster; (week-[0-9]+: dee, ){259}week-99: dee$'

# Five years in which each week's slot is handed over, while fay tries for it and the hosts change.
{
  echo 'hosts h0 ann bob'
  for n in $(seq 260); do
    time=$((n * 604800000))
    echo "$time dee take week-$n"
    echo "$((time + 60000)) eve take week-$n from dee"
    echo "$((time + 60000)) h$n change +h$n -h$((n - 1))"
    echo "$((time + 60000 + n)) fay take week-$n"
  done
} | "$PROGRAM" run > out
expect_line '^Final roster +the blank roster; (week-[0-9]+: eve, ){259}week-99: eve$'

# 260 members wait out an outage in under ten seconds, whatever they ask and however it ends.
outage() {
  printf '%s\n' 'hosts ann bob cy' '0 ann sleep' '0 bob sleep'
  for n in $(seq 260); do echo "$((n * 60000)) m$n $1" | sed "s/NUMBER/$n/"; done
}

for request in 'read' 'write version NUMBER' 'take week-NUMBER'; do
  for loss in 5 100; do
    { outage "$request"; echo '86400000 ann wake'; } |
      timeout 10 "$PROGRAM" run --brief --loss $loss > out
    [ "$(grep -c '^m[0-9]*: has ' out)" = 260 ]

    status=0
    outage "$request" | timeout 10 "$PROGRAM" run --brief --loss $loss > out || status=$?
    [ $status = 3 ]
    [ "$(grep -c '^m[0-9]*: is stuck' out)" = 260 ]
  done
done

# Each week a newcomer replaces the third host, on a calm network.
replacements() {
  printf '%s\n' 'hosts h0 ann bob' '0 ann write Reviews' '0 bob take May'
  for n in $(seq "$1"); do echo "$((n * 604800000)) h$n change +h$n -h$((n - 1))"; done
}

calm='--loss 0 --late 0 --repeats 0'
{
  printf '%s\n' 'ann: has saved "Reviews" (version 1, by ann)' 'bob: has taken May'
  for n in $(seq 0 300 | LC_ALL=C sort); do
    [ "$n" = 0 ] || echo "h$n: has completed +h$n -h$((n - 1))"
    [ "$n" = 300 ] || printf '%s\n' "h$n: is told that it may switch off" "h$n: switches off"
  done
  echo '(visitor): has read "Reviews" (version 1, by ann); May: bob'
  echo 'Final hosts: ann bob h300'
} > expected
replacements 300 | timeout 4 "$PROGRAM" run --brief $calm > out
cmp expected out

replacements 850 | timeout 30 "$PROGRAM" run $calm > out
expect_line '^Final hosts +C850 \[ann bob h850\]$'

"$PROGRAM" churn --bursts 100 > long.txt
"$PROGRAM" run long.txt > out

"$PROGRAM" soak --runs 500 --loss 30 --repeats 20 --late 30 > out
expect_line '^Every rule held in 500 runs'
