#!/bin/sh
# Adds the package to new projects, and checks that each is proved and released, and prints what it
# should. Stet proves a package differently there, so this project's own proofs can't show that.
#
# Run it from the project's top, after any change to a claim or a proof. It takes several minutes.
# Give it a program's name to try just that one.
set -eu

only=${1:-}
package=$PWD
work=$(mktemp -d)
trap 'rm -rf "$work"' EXIT

# Takes a name, the expected output, any commands to run in place of the released program, and the
# source on standard input. `--fresh` keeps proofs from earlier runs out of it, since a user
# wouldn't have those.
try() (
  [ "${only:-$1}" = "$1" ] || exit 0
  echo "$1"
  stet new "$work/$1" tool empty > /dev/null
  cd "$work/$1"
  cat > src/main.stet
  stet add "$package" local/rerun
  stet needs src/main.stet --fix
  stet release --fresh
  rm -rf proofs
  stet prove --thorough --fresh
  printed=$(sh -ec "${3:-out/main}")
  [ "$printed" = "$2" ] || { echo "$1 printed: $printed"; exit 1; }
)

every_call='import json
import local/rerun { Record, Run, Snapshot }

fn main() {
  var before = Snapshot()
  before.add("t.py", "1")
  before.add("fx/a.json", "1")
  before.add_group("out")

  var record = Record()
  record.read("t.py", "1")
  record.listed("fx", ["a.json"])
  record.missed("m")
  record.searched(["a.json"], "fx/a.json", "1")
  record.searched_by_pattern("fx/*.json", ["fx/a.json"])
  record.checked_item("t.py", true)
  record.checked_group("out", true)
  record.made("out/log.txt")

  var runs = Map<Text, Run>()
  runs["whole"] = Run { verdict: :passed, record }
  record.mark_incomplete("it used the clock")
  runs["partial"] = Run { verdict: :passed, record }

  runs = json.decode<Map<Text, Run>>(json.encode(runs))
  now = json.decode<Snapshot>(json.encode(before))
  plan = rerun.plan(["whole", "partial"], runs, before: before, now: now)
  for name in plan.skipped { Console.print("skip {name}") }
  for name, reasons in plan.reruns {
    for reason in reasons { Console.print("run {name}: {reason}") }
  }
}'

every_call_prints='skip whole
run partial: its record is incomplete: it used the clock'

echo "$every_call" | try every_call "$every_call_prints"

# Prints one of README.md's code blocks, given its language and its number among those.
readme_block() {
  awk -v fence="\`\`\`$1" -v number="$2" '
    /^```/ { is_inside = $0 == fence && ++seen == number; next }
    is_inside' README.md
}

readme_block stet 1 | try readme "$(readme_block text 1)" "$(readme_block sh 2)"

# Each of these has a test in demo/ that says what it prints.
for demo in searches scratch; do
  sed 's|^import rerun|import local/rerun|' "demo/$demo.stet" |
    try "demo_of_$demo" "$(stet run "demo/$demo.stet")"
done

try adds_a_group 2 <<'END'
import local/rerun { Snapshot }

fn main() {
  var now = Snapshot()
  now.add_group("g")
  Console.print("{now.groups.size}")
}
END

try checks_for_a_group false <<'END'
import local/rerun { Record }

fn main() {
  var record = Record()
  record.checked_group("g", true)
  Console.print("{record.is_empty()}")
}
END

try saves_a_snapshot 1 <<'END'
import json
import local/rerun { Snapshot }

fn main() {
  Console.print("{json.decode<Snapshot>(json.encode(Snapshot())).groups.size}")
}
END

# Each of these has Stet prove some of the package's claims again, for just the calls that are used.
own_claim='fn twice(count: Size) -> Int {
  claim result >= count

  count * 2
}'

printf '%s\n\n%s\n' "$every_call" "$own_claim" | try with_a_claim "$every_call_prints"
printf 'must only panic explicitly\n\n%s\n' "$every_call" | try with_a_must "$every_call_prints"

# `must not panic` can't cover a call of `plan` (README.md), so this keeps all that comes before it.
{
  printf 'must not panic\n\n'
  echo "$every_call" | sed '/plan = /,$d'
  printf '  Console.print("{runs.size} {now.items.size}")\n}\n'
} | try without_panics "2 2"
