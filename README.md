# rerun

This Stet package tells a test runner which tests it has to run again after a change. The runner
records what each test read, listed or looked for, and takes a snapshot of what exists now. The
package returns the tests to rerun, with reasons, and the changed files that no test watches. It
does no input or output, so tracing the tests and hashing the files are up to the runner.

A newcomer needs only the next two sections. The [reference](#reference) after them has the fine
print, including what a real runner has to get right.

## A first use

Create a program, and add the package to it.

```sh
stet new runner tool empty
cd runner
stet add PATH/TO/THIS/FOLDER local/rerun
```

Save this as src/main.stet. It plans from the runs and the snapshot that it kept last time, runs the
tests that need it, and keeps the results for next time.

```stet
import codec
import io
import json { Json }
import sha256
import local/rerun { Record, Run, Snapshot }

// What the runner keeps for next time.
data History is Json { runs: Map<Text, Run>, snapshot: Snapshot }

fn hash_of(file: Path) -> Text { codec.hex(sha256.sha256(io.read(file))) }

fn snapshot_of_project() -> Snapshot {
  var snapshot = Snapshot()
  for entry in io.walk("project", enter: _ => true) {
    if entry.stat.kind == :folder {
      snapshot.add_group(entry.name)
    } else {
      snapshot.add(entry.name, hash_of(entry.path))
    }
  }

  snapshot
}

// A real runner would run the test here, and record what a trace of it shows.
fn run_test(name: Str) -> Run {
  var record = Record()
  record.read("{name}.py", hash_of("project/{name}.py"))
  if name == "settings" {
    if io.exists("project/local.toml") {
      record.read("local.toml", hash_of("project/local.toml"))
    } else {
      record.searched(["local.toml"], "defaults.toml", hash_of("project/defaults.toml"))
    }
  }

  Run { verdict: :passed, record }
}

fn main() {
  now = snapshot_of_project()
  var history = History { runs: Map(), snapshot: now }
  if io.exists("history.json") { history = json.decode<History>(io.read("history.json")) }

  plan = rerun.plan(["settings", "export"], history.runs, before: history.snapshot, now: now)
  for name, reasons in plan.reruns {
    for reason in reasons { Console.print("run {name}: {reason}") }
    history.runs[name] = run_test(name)
  }

  for name in plan.skipped { Console.print("skip {name}") }
  for item, change in plan.unwatched { Console.print("unwatched: {item} was {change.name}") }

  history.snapshot = now
  io.save("history.json", json.encode(history))
}
```

Run `stet needs src/main.stet --fix` to let it use its files. Then give it a small project, and run
it three times.

```sh
mkdir project
touch project/settings.py project/export.py project/defaults.toml
stet run
stet run
touch project/local.toml project/deploy.sh
stet run
```

The first run has no history, and the second finds that nothing has changed. In the third, a file
exists that `settings` had looked for in vain, and so does one that no test watches.

```text
run settings: it has never been run
run export: it has never been run
skip settings
skip export
run settings: local.toml now shadows defaults.toml
skip export
unwatched: deploy.sh was created
```

There are more examples in demo/.

## What's proved, and what's only tested

The proofs start from what your runner gives the package. They can't show that it traced everything,
that a name really was a test's own scratch, or that a fingerprint changes whenever its item does.
These things are proved:

- **Which tests run.** Each test is either rerun or skipped, in the order given. It's skipped
  exactly when it passed, its record is complete and not empty, and every observation in that record
  would get the same answer now. So new tests are always run.
- **No missed change.** A test is always rerun once something is created that it missed, that a
  check told it wasn't there, or that matches its pattern and wasn't found. It's also rerun once an
  item that it read changes, or a group that it made a name in is removed. That holds whatever else
  is recorded, and after saving. The only exceptions are those for [scratch](#scratch).
- **The reasons.** A test that's rerun gets every reason that applies and at least one, and each is
  true, counts included. It never gets more than five about one group's members or one pattern's
  matches, since six or more become one summary.
- **Unwatched changes.** An item is reported exactly when it has changed and no test watches it. If
  every test could be skipped before an item changed, then afterward the item is reported or some
  test is rerun.
- **Records.** A complete record holds just what it was given, apart from what's said under
  [scratch](#scratch). It becomes incomplete in just the [ways below](#the-calls), and stays so.
- **Scratch.** A test's scratch is just the names that it has made so far, and what's inside them.
  Reading it, listing it with no bad member or getting a yes about it leaves the record as it was.
- **Names, patterns and snapshots.** Names are spelled and refused as described below, and a pattern
  finds exactly what matches it. A snapshot holds just what was added and the groups above that, and
  each group lists just its direct members.
- **Saving.** Runs read back the same from JSON. So does a snapshot's saved form, though its groups
  and members may be in another order.
- **No call panics or loops forever,** unless memory runs out.

These things are only tested:

- The words and the order of the reasons, the words of errors, and that no reason is given twice.
- Which patterns are bad, and that each member which no group could have is found to be bad.
- That an incomplete record gives the right cause for each fault, and leaves none out.
- The exact JSON that's saved, that older saves still read, and that a save is refused if it's cut
  short, has lost a field, repeats an item or misspells a name.
- That `json.encode` and `json.decode` take a snapshot through the form that its proof is about.
- How long recording and planning take.
- That a program which imports the package can be released, and that the example above runs as
  shown.

Plans are also compared with models that run imaginary tests again after each change, and patterns
with a plain matcher.

## Reference

### Names

An *item* is anything with a name and a fingerprint, such as a file and its hash. Names are relative
paths, and each parent is a *group*, up to `.`. Empty parts and `.` parts are dropped, so `./a//b/`
is the same name as `a/b`, and an empty name means `.`. A name is bad if it starts with a slash or
has a `..` part, so resolve those yourself. Also, `.` can't be an item, or be missed or made.

An item needn't be a file, but then its name mustn't be one that a folder of the project could hold.
Call a variable `$env/LANG`, for instance. As `env/LANG`, it would be taken for scratch in a test
that makes the folder `env`, and a change to it wouldn't rerun that test.

### The calls

| Call | What it says |
|-|-|
| `snapshot.add(name, fingerprint)` | This item exists, and so do its groups. It fails for a bad name, or a second, different fingerprint. |
| `snapshot.add_group(name)` | This group exists, even if it's empty. |
| `record.read(name, fingerprint)` | The test read this item. |
| `record.listed(name, members)` | It listed this group. Give each direct member's own name, and not its path, `.` or `..`. Those that are groups end with a slash, as in `["a.json", "old/"]`. |
| `record.missed(name)` | It looked for an item or a group, and there was neither. |
| `record.searched(tried, found, fingerprint)` | It missed each of `tried`, and then read `found`. |
| `record.searched_by_pattern(pattern, found)` | It searched by this pattern. Give the full names of all that it found, in any order, or none. Those that are groups end with a slash. |
| `record.checked_item(name, is_item)` | It asked whether this is an item, and got this answer. |
| `record.checked_group(name, is_group)` | It asked whether this is a group, and got this answer. |
| `record.made(name)` | It wrote this whole item, or created this empty group, which is now its scratch. |
| `record.mark_incomplete(why)` | It depends on something that wasn't traced, so it must be run again. |
| `rerun.plan(tests, runs, before, now)` | This returns `reruns`, `skipped` and `unwatched`. Each test is judged by its own record, and `before` is only used to find unwatched changes. It fails if two tests have the same name. |

A verdict is `:passed`, `:failed` or `:unfinished`. A `Reason` can be printed, or matched by the
cases in reasons.stet.

A record is *incomplete* if you mark it so, or give it a bad name, member or pattern, a found name
that doesn't match its pattern, or two different results for one pattern. The same goes for two
views of a name that isn't yet scratch. Those are two different fingerprints, listings or answers to
one question; a miss with a read, a listing or a yes; "not an item" with a read; and "not a group"
with a listing.

A test *watches* a changed item in just five ways. It read that item outside its scratch, or it
looked in vain for that very name. Or the item was created or removed, and the test listed the group
that it's directly in, asked whether that very name is an item, or searched by a pattern that it
matches. So if `deploy/prod.sh` is created along with its group, a test that listed `.` is rerun,
and the item is still reported as unwatched.

### Searches by pattern, and checks

Record the narrowest thing that's true, or the test will be rerun for nothing. A glob is a search by
pattern, and not a listing. Asking whether a file is there is a check, and not a read. Passing over
a folder while looking for a file is a no to `checked_item`, and not a miss. A check stands while
its answer is the same, and a search while the same names match. Neither depends on contents, so
also record each item that the test goes on to read.

A pattern is spelled like a name. It matches both items and groups, or only groups if it ends with a
slash, and it never matches `.`.

- Within a part, `*` stands for any characters or none, and `?` for one Unicode code point. Both
  match a leading dot, so if your glob leaves out hidden names, add them to `found`, or the test
  will always be rerun.
- A part that's just `**` stands for any number of parts, even none, so `a/**` matches `a` too.
- A pattern is bad if it's a bad name for an item, holds `[`, `{` or `\`, or has `**` within a
  longer part. So is an extended glob, which has a `(` straight after `@`, `+`, `!`, `?` or `*`.
  Other round brackets are plain text. For `*.{c,h}` or `*.@(c|h)`, record two searches.
- A square bracket in a name can't be escaped, but `?` can stand for it, as in `app/?id?/*.ts`.

### Scratch

Call `made` when a test writes a whole item or creates an empty group, in order among your other
calls. From then on, that name and everything inside it is that test's *scratch*. Reading it,
listing it or finding that it's there isn't recorded, so it can't rerun the test, watch a leftover
or keep a record from being empty. Other tests that see the same name are judged as usual. These
still count:

- **The group that a name was made in,** unless that's `.` or was already scratch. Making
  `out/log.txt` counts in every way as a yes to whether `out` is a group, asked just before.
- **Searches by pattern, and listings of groups further up,** even where they show scratch. A test
  that makes `s` and then lists `.` is rerun once `s` is gone. If it lists `.` both before and
  after, its record is incomplete. A bad member counts in any listing.
- **What the test saw before it made the name.** One that reads `app.toml` and then rewrites it
  depends on what it first read.
- **A miss, or a no to a check,** before or after. A test that missed `cache.db` and then made it is
  rerun if `cache.db` is left behind. The one exception is a no to a question that got a yes before
  the name was made, where the yes is kept.

### What your runner has to get right

- **Put everything that tests can see in the snapshot,** and not only what they read. Whatever is
  left out is taken not to exist. If a test looks anywhere else, mark its record incomplete.
- **Record the test's own code** as read, and the tools that it ran with.
- **Use one name for each thing.** Names are compared byte for byte, so settle case, backslashes and
  links first.
- **Record each link that a path passes through, and each group that a `..` leaves,** since
  resolving them loses those dependencies. Treat the link as an item whose fingerprint is its
  target, both in the snapshot and as a read, and give the group a yes by `checked_group`.
- **Call `made` only if nothing that was there survives.** Appending to an item doesn't make it, and
  nor does `mkdir -p` of a group that exists. If creating it would have failed had the name been
  taken, record a miss first.
- **Record a read of whatever is moved or linked into scratch,** under the name that it came from.
  Otherwise the test is skipped when that item changes.
- **Record each group that a test makes on the way,** from the outermost in. If `mkdir -p out/logs`
  creates both, call `made` for `out` and then for `out/logs`. Otherwise the test is rerun whenever
  `out` isn't there.
- **Replace a test's run each time that it's run,** whatever the verdict.

### Other limits

- A save has no checksum, so some damage can go unnoticed.
- Saves from older versions still read, unless they have a search by an extended glob. A run from
  before `made` depended on its group is judged without that, until its test is run again. Don't
  give newer runs to a version from before checks and searches, which could skip a test wrongly.
- `stet add` warns of a few guards and loops, since it doesn't look at the proofs that rule them
  out. A `must not panic` line in your own code doesn't accept a call of `plan`, so write
  `must only panic explicitly` there.
- A plan for 200,000 items and 20,000 tests takes about a second with 2 million observations. With a
  pattern for each test, it takes about 0.2 s if each has a run of plain text that few names have,
  and one or two seconds if not. No pattern makes matching backtrack.
- Many matches make a plan slow, since each match of each different pattern is visited and held in
  memory. So do many patterns with no rare text, whose wildcards can slide over the same repeated
  text. With 16,384 patterns of 14 switches each, as in `0/**/1/**/1/**/…`, a plan among 160,000
  items takes over a minute. With `*` for each `**`, it takes under three seconds.

## Working on the package

Start at `plan` in rerun.stet. It has judge.stet give each test its reasons, by the rules in
src/skipping.stet and src/due.stet. The top of src/search.stet says how patterns are searched by.
proved.stet has the laws about several calls, and NOTES.md has the rules that must always hold.

| A new test of | Goes in | And is run by |
|-|-|-|
| One module's own functions | The .tests file beside that module | `stet test` |
| What a plan says of a run, or how it's saved | The file in tests/ for that topic | `stet test` |
| Many inputs, against a slow model | tests/models/ | `stet test` |
| Speed at full size, or the source itself | A script in test/ | `stet test --scripts` |
| Anything that takes minutes | A script in slow/ | Hand |

Run `sh slow/callers.sh` after any change to a claim, a proof or the example above. It releases ten
programs that use the package, which the package's own proofs can't stand in for.
