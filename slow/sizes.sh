#!/bin/sh
# Measures the table of sizes in README.md. It needs GNU time, and takes a few minutes:
#   stet build && sh slow/sizes.sh
set -eu

program=${PROGRAM:-tmp/main}
scratch=$(mktemp -d)
trap 'rm -r "$scratch"' EXIT
week=604800000

# Plays the scenario on standard input with each column's options, and prints its row. A second
# argument says that the run ends stuck, or is too large for the two harsh networks.
measure() {
  cat > "$scratch/scenario"
  if [ "${2:-}" = stuck ]; then expected=3; else expected=0; fi
  printf '| %s |' "$1"
  for options in '' '--loss 0 --late 0 --repeats 0' '--late 100' '--loss 100'; do
    case "${2:-} $options" in large*100) printf ' not run |'; continue ;; esac
    status=0
    env time -q -o "$scratch/cost" -f '%e %M' "$program" run "$scratch/scenario" $options \
      > /dev/null || status=$?
    [ $status = $expected ] || { echo " exit code $status with '$options'"; exit 1; }
    awk '{ printf " %.1f s, %d MB |", $1, $2 / 1000 }' "$scratch/cost"
  done

  echo
}

replacements() {
  echo 'hosts h0 ann bob'
  for n in $(seq "$1"); do echo "$((n * week)) h$n change +h$n -h$((n - 1))"; done
}

sign_ups() {
  for n in $(seq 260); do echo "$((n * week)) dee take week-$n"; done
}

races() {
  for n in $(seq 260); do
    for member in $(seq 10); do echo "$((n * week + 60000)) m$member take week-$n $1"; done
  done
}

outage() {
  printf '%s\n' "$1 ann sleep" "$1 bob sleep"
  for n in $(seq 260); do echo "$(($1 + n * 60000)) m$n take week-$n"; done
}

additions() {
  echo 'hosts ann bob cy'
  for n in $(seq "$1"); do echo "0 n$n change +n$n"; done
}

trio='hosts ann bob cy'
later=$((301 * week))

{ echo "$trio"; outage 0; echo '86400000 ann wake'; } | measure 'An outage'
{ echo "$trio"; outage 0; } | measure 'An outage that never ends' stuck
{ replacements 300; outage $later; echo "$((later + 86400000)) ann wake"; } |
  measure 'An outage after 300 replacements'
replacements 300 | measure '300 replacements'
replacements 850 | measure '850 replacements'
"$program" churn --bursts 200 | measure '`churn --bursts 200`'
"$program" churn --bursts 600 | measure '`churn --bursts 600`' large
{ echo "$trio"; sign_ups; } | measure 'Weekly sign-ups'
{ replacements 260; sign_ups; } | measure 'Weekly sign-ups and replacements'
{ echo "$trio"; races ''; } | measure 'Weekly races to take a slot'
{ echo "$trio"; sign_ups; races 'from dee'; } | measure 'Weekly races to take one over'
{
  echo "hosts $(seq -f h%g -s ' ' 30)"
  for n in $(seq 30); do echo "0 n$n change +n$n -h$n"; done
} | measure '30 founders replaced at once'
additions 30 | measure '30 additions at once'
additions 100 | measure '100 additions at once' large
