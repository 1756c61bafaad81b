#!/bin/sh
# Releases and runs programs that import this package, and that ask for their guards to be proved.
set -eu

package=$PWD
work=$(mktemp -d)
trap 'rm -rf "$work"' EXIT
cd "$work"
stet new caller tool empty
cd caller
stet add "$package" local/cleancuts

# Takes a program on standard input, and what it should print as the argument.
check() {
  cat >src/main.stet
  stet release
  printed=$(out/main)
  [ "$printed" = "$1" ] || { echo "expected $1, but it printed $printed"; exit 1; }
}

check "2" <<'END'
must not panic

import local/cleancuts { Keys, Ties }

fn main() {
  log: List<Keys<Text>> = [Keys { introduces: ["x"] }, Keys { uses: ["x"] }, Keys {}]
  Console.print("{Ties.of(log, keys => keys).pieces().size}")
}
END

check "true
[0, 1] use [0, 1] keys
[2] use [0] keys" <<'END'
must only panic explicitly

import local/cleancuts { Keys, Ties }

fn main() {
  log: List<Keys<Text>> = [Keys { introduces: ["x"] }, Keys { uses: ["x"] }, Keys {}]
  ties = Ties.of(log, keys => keys)
  Console.print("{ties.is_clean(log.size)}")
  sizes: List<Size> = List.filled(log.size, 1)
  for file in ties.plan_split(limit: 2, sizes) {
    Console.print("{file.items} use {file.items.map(at => log[at].uses.size)} keys")
  }
}
END

# Every call, in a function that takes any list.
check "define x
print x" <<'END'
must not panic

import local/cleancuts { Builder, Keys, Span, Ties }

fn keys_of(line: Str) -> Keys<Text> {
  match line.words().list() {
    ["define", name] => Keys { introduces: [name] }
    ["print", name] => Keys { uses: [name] }
    else => Keys {}
  }
}

fn show(log: [Str]) {
  ties = Ties.of(log, keys_of)
  for piece in ties.pieces() { _ = log[piece.start..piece.end] }

  _ = log[..ties.widen(Span { start: 0, end: log.size / 2 }).end]
  _ = (ties.is_clean(log.size), ties.live_count(log.size), ties.carried(0), ties.missing_keys())
  for at in ties.cut_at(log.size / 2).prepend_to_second { _ = log[at] }

  if ties.best_cut(log.size / 2, reach: 1) is some(cut) {
    for at in cut.append_to_first { _ = log[at] }
  }

  if log.is_empty() { return }
  for at in ties.with_needs([log.size - 1]) { _ = log[at] }

  sizes: List<Size> = log.map(line => line.size)
  files = ties.plan_split(limit: 20, sizes, once_only: [log.size - 1], header: [0]) catch refusal {
    Console.print("{refusal}: {log[refusal.place]}")
    for at in refusal.items { Console.print("{log[at]}") }
    return
  }

  for file in files {
    for at in file.items { Console.print("{log[at]}") }
    for at in file.repeats { Console.print("{log[at]}") }
  }
}

fn main() {
  show("define x\nprint x".lines())
  var builder = Builder<Int>.new()
  builder.add(Keys { shares: [7] })
  _ = builder.finish().is_clean(1)
}
END

# Every file has the header, so looking for it there can't fail.
check "1
1" <<'END'
must not panic

import local/cleancuts { Keys, Ties }

fn main() {
  log: List<Keys<Text>> = [Keys {}, Keys {}, Keys {}]
  files = Ties.of(log, keys => keys).plan_split(limit: 2, [1, 1, 1], header: [2]) catch _ { return }
  for file in files { Console.print("{file.items.find(2) else panic("no header")}") }
}
END

# What's done for those mustn't cost a caller who asks for no proofs.
check "2" <<'END'
import local/cleancuts { Keys, Ties }

fn main() {
  log: List<Keys<Text>> = [Keys { introduces: ["x"] }, Keys { uses: ["x"] }, Keys {}]
  Console.print("{Ties.of(log, keys => keys).plan_split(limit: 2, [1, 1, 1]).size}")
}
END
