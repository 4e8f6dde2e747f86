#!/bin/bash
# Runs the built demos on large inputs, and checks their answers. Each time is compared with that
# of another run, so that the machine's speed doesn't matter.
set -eu
export LC_ALL=C

mkdir -p tmp
work=$(mktemp -d "$PWD/tmp/demo_speed.XXXXXX")
trap 'rm -r "$work"' EXIT

fail() {
  echo "$1" >&2
  exit 1
}

for demo in main split; do
  stet build "demo/$demo.stet" -o "$work/$demo" > "$work/log" 2>&1 || fail "$(cat "$work/log")"
done

cd "$work"
mkdir in

# Both of these take the clients' names, and read in/text.
redact() { ./main "$@" < in/text > redacted; }
split() { ./split in out "$@" > log; }

# Prints the least processor time of three runs, in ms. Other scripts run beside this one, so the
# time on the clock would say little.
least_time() {
  local TIMEFORMAT='%U %S'
  : > times
  for _ in 1 2 3; do
    rm -rf out
    { time "$@" 2> errors; } 2>> times || fail "$(cat errors)"
  done

  awk '{ print int(1000 * ($1 + $2)) }' times | sort -n | head -n 1
}

# Takes what was run, its time, and the time that it may be at most three times.
expect_near() {
  echo "$1: $2 ms, against $3 ms"
  [ "$2" -le $((3 * $3)) ] || fail "that's too slow"
}

awk 'BEGIN {
  for (i = 0; i < 2000000; i++)
    printf "%d,%d,user%d@x.org,%d.50\n", 10000000 + i, 70000000 + i, i, i % 1000
}' > in/text
redacting=$(least_time redact)
splitting=$(least_time split)
[ "$(wc -c < redacted)" -eq 69780000 ] && cmp redacted out/0.txt || fail "the ledger is wrong"
entry='0.txt "text" "[ACCOUNT],[ACCOUNT],[EMAIL],0.50": 6000000 hidden'
[ "$(cat log)" = "$entry by emails [EMAIL], accounts [ACCOUNT]" ] || fail "$(cat log)"
expect_near "splitting a ledger" "$splitting" "$redacting"

# Takes a title for the clients that are on standard input. Only `Bean Caanbe` is in the input,
# and `alone` has each demo's time with just that client.
expect_quick_with() {
  mapfile -t clients
  for demo in redact split; do
    many=$(least_time "$demo" "${clients[@]}")
    expect_near "$demo, $1" "$many" "${alone[$demo]}"
  done

  cmp expected redacted && cmp expected out/0.txt || fail "the mail is wrong"
}

letter='Dear Anna, the papers came in on time, and we have sent one to'
yes "$letter Bean Caanbe." | head -n 2000000 > in/text
yes "$letter [CLIENT]." | head -n 2000000 > expected
declare -A alone
for demo in redact split; do alone[$demo]=$(least_time "$demo" 'Bean Caanbe'); done

syllables='an be ca do el fi ga ha in jo ka le ma ne or pa ri sa te vi'
for a in $syllables; do for b in $syllables; do for c in $syllables; do
  echo "${a^}$b ${c^}$b$a"
done; done; done > names
head -n 5000 names | expect_quick_with "a firm's clients"

# Each of these would defeat some shortcut, such as filing the names by their first letters.
seq -f 'Bean Caanbe %g' 5000 | sed '$a Bean Caanbe' | expect_quick_with "names that begin alike"
seq -f '%g Bean Caanbe' 5000 | sed '$a Bean Caanbe' | expect_quick_with "names that end alike"
seq -f "$letter %g" 5000 | sed '$a Bean Caanbe' | expect_quick_with "names that nearly match"
yes 'Bean Caanbe' | head -n 5000 | expect_quick_with "one name many times"
