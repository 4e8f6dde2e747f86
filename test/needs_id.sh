#!/bin/sh
# No buffer can be made without an id from its caller. A test can't hold a program that doesn't
# build, so this script gives such programs to the compiler.
set -eu

mkdir -p tmp
work=$(mktemp -d tmp/needs_id.XXXXXX)
trap 'rm -r "$work"' EXIT

fail() {
  echo "$1" >&2
  exit 1
}

# Builds a program that has this expression at line 4, column 7.
build() {
  printf 'import redaction { Buffer }\n\nfn main() {\n  _ = %s\n}\n' "$1" > "$work/main.stet"
  stet build "$work/main.stet" --dev -o "$work/main" > "$work/log" 2>&1
}

# The expression has to be rejected where it stands, with this error code.
expect_error() {
  if build "$1"; then fail "$1 builds"; fi
  grep -q "main.stet:4:7: error: $2:" "$work/log" || fail "$(cat "$work/log")"
}

build 'Buffer.new(16, window: 4, id: 1)' || fail "$(cat "$work/log")"
expect_error 'Buffer.new(16, window: 4)' arg-count

# An importer can't put a buffer together, or copy one, so it has to get one from a call.
expect_error 'Buffer {}' private-field
expect_error 'List.filled(2, Buffer.new(16, window: 4, id: 1))' unmet-trait

# Every call that returns a buffer, including any that's added later, takes an id with no default.
stet doc redaction.stet --quiet | grep -E '^(pub|export) .*fn .*\) -> .*\bBuffer\b' > "$work/calls" ||
  fail "stet doc lists no call that returns a buffer"
if grep -v '[( ]id: u32[,)]' "$work/calls"; then fail "that call doesn't require an id"; fi
