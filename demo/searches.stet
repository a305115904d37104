// A test that searched by a pattern and made two checks is rerun only for what those would notice.

import rerun { Record, Run, Snapshot }

fn main() {
  var before = Snapshot()
  before.add("fx/a.json", "5e0a")
  before.add("data/big.bin", "9f2c")

  var record = Record()
  record.searched_by_pattern("fx/*.json", ["fx/a.json"])
  record.read("fx/a.json", "5e0a")
  record.checked_item("data/big.bin", true)
  record.checked_group("plugins", false)

  var runs = Map<Text, Run>()
  runs["fixtures"] = Run { verdict: :passed, record }

  var now = Snapshot()
  now.add("fx/a.json", "5e0a")
  now.add("fx/b.json", "77b0")
  now.add("fx/README", "c3e1")
  now.add("data/big.bin", "41d8")
  now.add_group("plugins")

  plan = rerun.plan(["fixtures"], runs, before: before, now: now)
  for name, reasons in plan.reruns {
    for reason in reasons { Console.print("run {name}: {reason}") }
  }

  for item, change in plan.unwatched { Console.print("unwatched: {item} was {change.name}") }
}
