#!/bin/sh
# Follows README.md in a new project, on a machine that has never seen the package, and then has an
# app that has an earlier copy take this one. It takes minutes, so run it by hand.
set -eu

package=$(cd "$(dirname "$0")/.." && pwd)
earlier_commit=181379d
work=$(mktemp -d)
trap 'rm -rf "$work"' EXIT

fail() {
  echo "FAILED: $1" >&2
  exit 1
}

# A cache would repeat an earlier run's answer, so each app gets an empty one.
enter_new_app() {
  mkdir "$work/$1-cache"
  export STET_CACHE="$work/$1-cache"
  stet new "$work/$1" tool
  cd "$work/$1"
}

add() {
  status=0
  stet add "$1" school/melody >"$work/report" 2>&1 || status=$?
  cat "$work/report"
  [ "$status" = 0 ] || fail "add exited with $status"
  [ "$(tail -n 1 "$work/report")" = "add: passed." ] || fail "add didn't end by passing"
  if grep -qi "not proved" "$work/report"; then fail "add reported something as not proved"; fi
}

# Prints what's inside one of README.md's fenced blocks, counting from 1.
readme_block() {
  awk -v wanted="$1" '/^```/ { fences++; next } fences == 2 * wanted - 1' "$package/README.md"
}

enter_new_app newcomer
add "$package"
readme_block 1 >src/main.stet
readme_block 2 >"$work/shown"
grep -qx "The guide has 15 bytes." "$work/shown" || fail "README.md's example wasn't found"
stet run >"$work/printed"
diff "$work/shown" "$work/printed" || fail "the example doesn't print what README.md shows"
stet prove deps

mkdir "$work/earlier"
git -C "$package" archive "$earlier_commit" | tar -x -C "$work/earlier"
enter_new_app upgrader
add "$work/earlier"
add "$package"

echo "Both apps added the package."
