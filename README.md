# rerun

A Stet package that decides which earlier test verdicts still stand after a change. You give it
what each test read, listed, searched for, checked or failed to find in its last run, and the
current fingerprints. It returns the tests to rerun, with reasons, and the changed items that no
test watches. It does no input or output: your runner traces the tests and hashes the items.

Add it to your project with `stet add PATH/TO/THIS/FOLDER local/rerun`.

```stet
import local/rerun { Record, Run, Snapshot }

fn main() {
  var before = Snapshot()
  before.add("src/settings", "9f2c")
  before.add("defaults/app.toml", "41d8")

  // The test read its code, looked for local settings in vain, and then read the defaults.
  var record = Record()
  record.read("src/settings", "9f2c")
  record.searched(["local/app.toml"], "defaults/app.toml", "41d8")

  var runs = Map<Text, Run>()
  runs["settings"] = Run { verdict: :passed, record }

  var now = copy before
  now.add("local/app.toml", "77b0")
  now.add("deploy.sh", "c3e1")

  plan = rerun.plan(["settings", "export"], runs, before: before, now: now)
  for name, reasons in plan.reruns {
    for reason in reasons { Console.print("run {name}: {reason}") }
  }

  for item, change in plan.unwatched { Console.print("unwatched: {item} was {change.name}") }
}
```

```text
run settings: local/app.toml now shadows defaults/app.toml
run export: it has never been run
unwatched: deploy.sh was created
```

demo/main.stet is a longer example, which also saves its runs.

## The calls

An *item* is anything with a name and a fingerprint, such as a file and its hash. Names are relative
paths, and each parent is a *group*, up to `.`. Other things fit too, as in `env/LANG`. `./a//b/` is
the same name as `a/b`. Resolve absolute paths and `..` yourself, since they aren't accepted.

| Call | What it says |
|-|-|
| `snapshot.add(name, fingerprint)` | This item exists, and so do its groups. It fails for a bad name, or a second, different fingerprint. |
| `snapshot.add_group(name)` | This group exists, even if it's empty. |
| `record.read(name, fingerprint)` | The test read this item. |
| `record.listed(name, members)` | It listed this group. Give each direct member's own name, and not its path, `.` or `..`. Those that are groups end with a slash, as in `["a.json", "old/"]`. |
| `record.missed(name)` | It looked for an item or a group, and there was neither. |
| `record.searched(tried, found, fingerprint)` | It missed each of `tried`, and then read `found`. |
| `record.searched_by_pattern(pattern, found)` | It searched by this pattern. Give the full names of all that it found, in any order, or none. Those that are groups end with a slash. |
| `record.checked_item(name, is_item)` | It asked whether this is an item, and got this answer. |
| `record.checked_group(name, is_group)` | It asked whether this is a group, and got this answer. |
| `record.made(name)` | It wrote this whole item, or created this empty group, which is now its scratch. It depends on the group that it did that in. |
| `record.mark_incomplete(why)` | It depends on something that wasn't traced, so it must be run again. |
| `rerun.plan(tests, runs, before, now)` | Returns `reruns`, `skipped` and `unwatched`. It fails if two tests have the same name. |

A verdict is `:passed`, `:failed` or `:unfinished`. A `Reason` can be printed, or matched by its
case (reasons.stet). `before` is only used to find unwatched changes. To keep runs and snapshots
for next time, use `json.encode` and `json.decode`. Runs that were saved before there were checks,
searches by pattern or scratch still read. Don't give newer runs to a version from before checks and
searches, which would ignore both, and could skip a test that they should select.

A test gets a reason for each member that was added to or removed from a group that it listed, up to
five for each group. For six or more it gets one `:group_changed(group, added, removed)` instead,
which prints as `the group gen has changed: 1000 added, 0 removed`.

A test *watches* a changed item in just five ways:

- It read that item, and wasn't reading back its scratch.
- It looked in vain for that very name.
- The item was created or removed, and the test listed the group that it's directly in.
- The item was created or removed, and the test asked whether that very name is an item.
- The item was created or removed, and it matches a pattern that the test searched by.

So if `deploy/prod.sh` is created along with its group, a test that listed `.` is rerun, and the
item is still reported as unwatched.

## Searches by pattern, and checks

A record that claims more than its test saw gets the test rerun for nothing. So record the narrowest
thing that's true:

| If the test | Use | In place of |
|-|-|-|
| Lists a folder only to pick out some names, as a glob or an import does | `searched_by_pattern` | `listed`, which any new member selects |
| Only asks whether a file or a folder is there | `checked_item` or `checked_group` | `read` or `listed`, which depend on what it holds |
| Looks for a file, and passes over a folder of that name, or the reverse | The same, with `false` | `missed`, which says that there was neither |

Neither depends on contents, so also record each item that the test goes on to read.

demo/searches.stet is an example.

A check stands while its answer is the same. A search stands while the same names match, whether or
not the groups along the way exist. A pattern is spelled like a name, so `./a//*.json` is
`a/*.json`.

- Within a part, `*` stands for any characters or none, and `?` for one Unicode code point. Both
  match a leading dot.
- A part that's just `**` stands for any number of parts, even none, so `a/**` matches `a` too.
- It matches both items and groups, or only groups if it ends with a slash. It never matches `.`.

`found` has to be all that match by these rules. If your glob leaves out hidden files or folders,
add them, or the test will always be rerun. A record is incomplete if a pattern is a bad name for an
item, holds `[`, `{` or `\`, or has `**` within a longer part. Extended globs aren't understood, so
the same goes for a `(` that comes straight after `@`, `+`, `!`, `?` or `*`, and an older save with
a search by such a pattern is refused. Other round brackets are plain text. For `*.{c,h}` or
`*.@(c|h)`, record two searches.

A test gets a reason for each name that now matches or no longer does, up to five for each pattern.
For six or more it gets one `:matches_changed(pattern, added, removed)` instead, which prints as
`the matches of fx/*.json have changed: 6 added, 0 removed`.

## Scratch

Call `made` when a test writes a whole item or creates an empty group, in order among your other
calls. From then on, that name and everything inside it is the test's *scratch*. The test isn't
rerun for what it reads back there, lists there or finds to be there, and none of that watches
anything. So a leftover is still reported, and none of that keeps a record from being empty. Two
views of scratch don't make a record incomplete. Other tests that see the same name are judged as
usual.

demo/scratch.stet is an example.

These still count:

- **The group that a name was made in,** unless that's `.` or was already scratch. Making
  `out/log.txt` counts in every way as a yes to whether `out` is a group, asked just before. So the
  test is rerun with "the group out is gone", and its record is incomplete if it had missed `out`.
  A run that was saved before this rule is judged without it, until its test is run again.
- **Searches by pattern, and listings of groups further up,** even where they show scratch. A test
  that makes `s` and then lists `.` is rerun with "s was removed from ." once `s` is gone. If it
  lists `.` both before and after, its record is incomplete.
- **What the test saw before it made the name.** One that reads `app.toml` and then rewrites it
  depends on what it first read.
- **A miss, or a no to a check,** before or after. A test that missed `cache.db` and then made it is
  rerun if `cache.db` is left behind. The one exception is a no to a question that got a yes before
  the name was made, where the yes is kept.

## What your runner has to get right

- **Put everything that tests can see in the snapshot,** and not only what they read. Whatever is
  left out is taken not to exist. If a test looks anywhere else, mark its record incomplete.
- **Record the test's own code** as read, and the tools that it ran with.
- **Call `made` only if nothing that was there survives.** Appending to an item doesn't make it, and
  nor does `mkdir -p` of a group that exists. If creating it would have failed had the name been
  taken, record a miss first.
- **Record each group that a test makes on the way,** from the outermost in. If `mkdir -p out/logs`
  creates both, call `made` for `out` and then for `out/logs`. Otherwise `out` is taken to have been
  there already, and the test is rerun whenever it isn't.
- **Use one name for each thing.** Names are compared byte for byte, so settle case, backslashes and
  links first.
- **Replace a test's run each time that it's run,** whatever the verdict.

## What's proved

The proofs start from what your runner gives the package. They can't show that it traced everything,
that a name really was scratch, or that a fingerprint changes whenever its item does.

Which tests are run:

- Each test is either rerun or skipped, in the order given.
- A test is skipped exactly when it passed, its record is complete and not empty, and every read,
  listing, miss, check and search in that record would get the same answer now. So new tests and
  those with incomplete records are always run.
- A pattern finds exactly the items and groups that match it, by the rules above.
- Each of these always gets a test rerun, whatever else is recorded or added, and even after saving
  and reading back (proved.stet):
  - Creating an item or a group with a name that the test missed, by `missed` or by `searched`.
  - Creating something that matches its pattern, and that it didn't find.
  - Creating something that a check said wasn't there. The exception is scratch for which the same
    check had said yes before the test made it.
  - Changing an item that it read, unless that was already its scratch.
  - Removing the group that it made a name in, unless that was already its scratch.

Reasons:

- A test that's rerun has at least one reason, and every reason is true, counts included.
- It gets every reason that applies, whatever its verdict. If six or more of a group's members, or
  of a pattern's matches, came or went, it gets one summary in place of a reason for each.
- So it never gets more than five reasons about one group's members or one pattern's matches. Its
  other reasons don't count toward the five.

Unwatched changes:

- An item is reported exactly when it has changed, and no test watches it in one of the five ways
  above.
- If every test could be skipped before an item changed, then afterward the item is reported or some
  test is rerun.

Scratch:

- A test's scratch is just the names that it has made so far, and what's inside them. A test that
  made nothing has none. Making a name records a yes to the group that it's directly in, unless
  that's `.` or already scratch, and changes no other observation.
- Reading scratch, listing it, or getting a yes to a check about it leaves the record as it was. So
  that can't get the test rerun, or watch anything. A miss, a no, a search by pattern and a bad
  member in a listing still count there.

Records, names and snapshots:

- A complete record holds every observation that it was given, apart from those of scratch that
  don't count. No record holds one that it wasn't given, except for the yes that comes from `made`.
- A record becomes incomplete in just these ways, and then stays so:
  - You mark it so.
  - It's given a bad name, member or pattern, or a found name that doesn't match its pattern. No
    member that a snapshot could list counts as bad.
  - It's given two different results for one pattern.
  - It's given two views of a name that isn't yet scratch. Those are: two different fingerprints,
    listings or answers to one question; a miss with a read, a listing or a yes; "not an item" with
    a read; or "not a group" with a listing.
- Two spellings are the same name exactly when they have the same parts, leaving out empty ones and
  `.`. Patterns are spelled in the same way, but keep a slash at the end.
- A name is bad exactly when it starts with a slash or has a `..` part. Also, `.` itself can't be an
  item, or be missed or made.
- A snapshot holds just the items and groups that were added, and the groups that they're in. Each
  group lists all of its direct members, and nothing else.
- Runs that are saved as JSON read back the same. So does a snapshot's saved form, though its groups
  and members may be in another order.

No call panics or loops forever, unless memory runs out. `stet add` still warns of a few guards and
loops, since it doesn't look at the proofs that rule them out. Nor does a `must not panic` line in
your own code accept a call of `plan`, so write `must only panic explicitly` there.

## What's only tested

- That each member which no group could have is found to be bad.
- Which patterns are bad.
- The words for each reason and error.
- That an incomplete record gives the right cause for each bad input or pair of views, and leaves
  none out.
- That no reason is given twice, such as "is gone" for an item that was both read and checked.
- How long recording and planning take.
- That a program which imports the package can be released (slow/callers.sh, which is run by hand).
- The exact JSON that's saved, and that it's refused if it's cut short, has lost a field, repeats an
  item or misspells a name. There's no checksum, so other damage can go unnoticed.
- That runs from before checks, searches by pattern or scratch still read.
- That `json.encode` and `json.decode` take a snapshot through the saved form that its proof is
  about.

Plans, with all of their reasons, are also compared with a model that runs imaginary tests again
after each change, and patterns with a plain matcher. Imaginary tests that make and delete scratch
are run again whenever they're skipped, to check that they would see just what they saw before.

A plan for 200,000 items and 20,000 tests, with 2 million observations, takes about a second
(test/large.stet). If 20,000 tests each listed a group of one item, and 10,000 are added to it, the
plan takes about 10 ms, and the whole program 22 MB (test/big_change.stet). Recording 2 million
reads of scratch, and then saving and planning, takes under a second (test/scratch.stet).

If 20,000 tests each have a pattern of their own among 200,000 items, a plan takes about 0.2 s when
each pattern has a run of plain text that few names have, such as `conftest.py`
(test/searches.stet). It takes one or two seconds when every run is common, as in
`os1/*/arch2/*/py3/*/case4/*.json` (test/matrix.stet). A pattern is searched by once, however many
tests share it, and no pattern makes matching backtrack.

Two things can still make a plan slow:

- **Many matches.** Each match of each different pattern is visited and held in memory.
- **Many patterns whose beginnings fit the same names.** Patterns with no rare run are followed
  together from the left, and a name takes time for each different beginning that it fits. That's
  only large when many wildcards can slide over the same repeated text. With 16,384 patterns of 14
  switches each, as in `0/**/1/**/1/**/…`, a plan among 160,000 items takes over a minute. With
  `*` for each `**`, it takes under three seconds.
