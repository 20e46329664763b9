#!/bin/sh
# Checks that the benchmark's plain queries are as fast as they were before there was a tie rule.
# Run it from the package's top, on a quiet machine. It takes about a minute.
set -eu

baseline=e777a70
runs=21
work=$(mktemp -d)
trap 'rm -rf "$work"' EXIT

# insert_before BUILD TEXT LINE adds a line to that build's benchmark, before the one that has TEXT.
# It stops unless there's just one such line, since the build would then check something else.
insert_before() {
  file=$work/$1/bench/main.stet
  test "$(grep -c "$2" "$file")" = 1 || { echo "$1: expected one line with '$2'"; exit 1; }
  sed -i "/$2/i $3" "$file"
}

# The baseline's benchmark didn't yet know how to stop after the plain queries.
mkdir "$work/before"
git archive $baseline | tar -x -C "$work/before"
insert_before before "'orf', folded" '\  if not Env.args().is_empty() { return }'

mkdir "$work/now"
cp -R ./*.stet proofs bench "$work/now"

# The speed mustn't depend on the compiler seeing where a query was made, as it can't for a caller
# that stores one or is handed one.
cp -R "$work/now" "$work/handed"
insert_before handed '^import abbrev' 'import hint'
insert_before handed 'speed.sh stops inlining here' '\  hint.no_inline()'
builds="now handed"

for build in before $builds; do
  (cd "$work/$build" && stet build bench/main.stet --quiet -o timed)
done

for _ in $(seq $runs); do
  for build in before $builds; do "$work/$build/timed" plain >>"$work/$build/times"; done
done

# Prints a build's median time for a query, in milliseconds.
median() {
  sed -n "s/^'$2': .* in \(.*\)ms$/\1/p" "$work/$1/times" | sort -n | sed -n "$((runs / 2 + 1))p"
}

status=0
for build in $builds; do
  for typed in "" e of orf milkchoc zzz; do
    old=$(median before "$typed")
    new=$(median "$build" "$typed")
    test -n "$old" && test -n "$new" || { echo "$build: found no time for '$typed'"; exit 1; }
    verdict=ok
    awk "BEGIN { exit $new > 1.07 * $old }" || { verdict=SLOWER; status=1; }
    echo "$build, '$typed': $old ms to $new ms, $verdict"
  done
done

exit $status
