#!/bin/sh
# Releases and runs programs that import this package, and that ask for their guards to be proved.
set -eu

package=$PWD
work=$(mktemp -d)
trap 'rm -rf "$work"' EXIT
cd "$work"
stet new caller tool empty
cd caller
stet add "$package" local/cleancuts

# Takes a program on standard input, and what it should print as the argument.
check() {
  cat >src/main.stet
  stet release
  printed=$(out/main)
  [ "$printed" = "$1" ] || { echo "expected $1, but it printed $printed"; exit 1; }
}

check "2" <<'END'
must not panic

import local/cleancuts { Keys, Ties }

fn main() {
  log: List<Keys<Text>> = [Keys { introduces: ["x"] }, Keys { uses: ["x"] }, Keys {}]
  Console.print("{Ties.of(log, keys => keys).pieces().size}")
}
END

check "true
[0, 1] use [0, 1] keys
[2] use [0] keys" <<'END'
must only panic explicitly

import local/cleancuts { Keys, Ties }

fn main() {
  log: List<Keys<Text>> = [Keys { introduces: ["x"] }, Keys { uses: ["x"] }, Keys {}]
  ties = Ties.of(log, keys => keys)
  Console.print("{ties.is_clean(log.size)}")
  sizes: List<Size> = List.filled(log.size, 1)
  for file in ties.plan_split(limit: 2, sizes) {
    Console.print("{file.items} use {file.items.map(at => log[at].uses.size)} keys")
  }
}
END
