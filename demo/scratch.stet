// A test isn't rerun for what it made and read back, and its leftovers are still reported.

import rerun { Record, Run, Snapshot }

fn main() {
  var before = Snapshot()
  before.add("t.py", "9f2c")

  // The test deleted scratch.tmp when it was done, and left work/log.txt behind.
  var record = Record()
  record.read("t.py", "9f2c")
  record.made("scratch.tmp")
  record.read("scratch.tmp", "5e0a")
  record.made("work")
  record.read("work/log.txt", "41d8")

  var runs = Map<Text, Run>()
  runs["export"] = Run { verdict: :passed, record }

  var now = copy before
  now.add("work/log.txt", "77b0")

  plan = rerun.plan(["export"], runs, before: before, now: now)
  for name in plan.skipped { Console.print("skip {name}") }
  for item, change in plan.unwatched { Console.print("unwatched: {item} was {change.name}") }
}
