#!/bin/sh
# Checks that the benchmark's plain queries are as fast as they were before there was a tie rule.
# Run it from the package's top, on a quiet machine. It takes about a minute.
set -eu

baseline=e777a70
runs=21
work=$(mktemp -d)
trap 'rm -rf "$work"' EXIT

mkdir "$work/before" "$work/now"
git archive $baseline | tar -x -C "$work/before"
cp -R ./*.stet proofs bench "$work/now"

# The speed mustn't depend on the compiler seeing where a query was made, as it can't for a caller
# that stores one or is handed one.
cp -R "$work/now" "$work/handed"
sed -i -e '1i import hint' -e '/^fn time(/a\  hint.no_inline()' "$work/handed/bench/main.stet"
builds="now handed"

for build in before $builds; do
  # It stops after the plain queries. The rest is still built, since that affects what's inlined.
  sed -i '/folded/i\  if Env.args().is_empty() { return }' "$work/$build/bench/main.stet"
  (cd "$work/$build" && stet build bench/main.stet --quiet -o timed)
done

for _ in $(seq $runs); do
  for build in before $builds; do "$work/$build/timed" >>"$work/$build/times"; done
done

# Prints a build's median time for a query, in milliseconds.
median() {
  sed -n "s/^'$2': .* in \(.*\)ms$/\1/p" "$work/$1/times" | sort -n | sed -n "$((runs / 2 + 1))p"
}

status=0
for build in $builds; do
  for typed in "" e of orf milkchoc zzz; do
    old=$(median before "$typed")
    new=$(median "$build" "$typed")
    verdict=ok
    awk "BEGIN { exit $new > 1.07 * $old }" || { verdict=SLOWER; status=1; }
    echo "$build, '$typed': $old ms to $new ms, $verdict"
  done
done

exit $status
