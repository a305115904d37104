# Reviews

## 2027-01-07, at 534e19c
One bug: some patterns make a plan take minutes. No wrong plan was found.

### What was tried
All of it went through a separate program that added the package with `stet add`.
- 20,000 random projects, with three tests each, against a model written apart from the code. They
  mixed every kind of observation with scratch, odd spellings, Unicode and saving, even in the
  middle of a run. Every reason and every unwatched change agreed.
- Scratch beside misses, checks, searches, leftovers, names that share a prefix, and bad names.
- Saved runs with nulls, repeated fields, wrong counts, misspelled names and trailing text.
- README.md's three examples, and the four timing scripts.
- 200,000 items in one group, names 400 parts deep, and 20,000 patterns in several layouts.

### Bug: a plan takes minutes when tests' patterns are combinations of common parts
**Input.** Golden files for a test matrix, where A, B, C and D each go from 0 to 11:
- The 207,360 items are `tests/golden/osA/v1/archB/v1/pyC/v1/caseD/outK.json`, for K from 0 to 9.
- Each of 20,736 tests passed, and made one search, by
  `tests/golden/osA/*/archB/*/pyC/*/caseD/*.json` with its own A to D. It found its ten items.
- Nothing has changed, so `before` and `now` are the same.

**Right answer.** Every test is skipped, in a few seconds at most. README.md said about 0.2 s for
20,000 tests with a pattern each among 200,000 items, and the ticket for searches allowed a few
seconds at that size. With `v1` in place of the three `*` parts, the same items and matches take
0.45 s.

**What it did.** It skipped every test, but `plan` took 162 s. Smaller matrices are slow too, each
with about 20,000 tests and 200,000 items. Here P is
`packages/integration/src/test/resources/golden`.

| Each test's pattern | Values | Plan |
|-|-|-|
| `P/target_A/*/config_B/*/case_C.json` | 27 × 27 × 27 | 59 s |
| The same | 10 × 20 × 100 | 18 s |
| `P/suite_A/**/case_B.*.json` | 141 × 141 | 21 s |
| `golden/suiteA/*/caseB.json` | 141 × 141 | 5 s |

### For the owner to decide
Each of these follows the rules as they're written, but could hurt a user.

A test can be skipped though it might now fail:
1. **Making a name doesn't depend on its place.** A test made `out/log.txt` and read it. It's
   skipped when there's no group `out`, or `out` is an item, though the write would then fail. The
   loss of an empty `out` isn't reported either. README.md doesn't tell runners to record a check of
   the group that a test writes in.
2. **Scratch can swallow a name that isn't a file.** README.md suggests `env/LANG` for a variable. A
   test that creates a folder `env`, as for a Python environment, and then reads `env/LANG`, is
   skipped when that changes. The edit is reported only if no other test watches it.
3. **`made` is taken on trust.** If a runner calls it for an append to `db`, the test is skipped
   whatever `db` held. README.md warns of this.
4. **Extended globs are taken as plain text.** A search by `fx/@(a|b).json` that found nothing is
   skipped once `fx/a.json` is created. `[`, `{` and `\` make a record incomplete for this reason.
5. **A save has no checksum.** With the missed name `m` damaged to `n`, the run reads back, and
   creating `m` doesn't select it.

A test can be rerun every time for nothing:

6. **A miss or a no inside its own scratch** (the first open question in NOTES.md). A test made
   `work`, missed `work/out`, and then wrote it and left it. It gets "work/out now exists", though
   it starts from an empty `work` on every run.
7. **Clearing its own leftovers.** A test listed last time's `work`, deleted it, and made it again.
   If the runner records a miss before `made`, as README.md advises for a creation that could fail,
   the record is incomplete: "work changed while the test ran". Without the miss, it's skipped.
8. **A search by pattern inside its own scratch,** as the ticket asks. A test made `w`, and found
   `w/a.json` by `w/*.json`. Once `w` is deleted it gets "w/a.json no longer matches w/*.json". A
   listing of `w` would be let off, yet README.md advises a search in place of a listing.
9. **A search inside a folder with `[` in its name,** as in `app/[id]/*.ts`. The record is always
   incomplete, since there's no way to escape the bracket.

## 2027-01-07, a second review, at db4bfc8
Two bugs, both in shipping a program that imports the package. No plan broke the written rules. The
code hasn't changed, so the bug and the gaps above still stand.

### What was tried
This looked where the first review didn't, again through programs that used `stet add`.
- `stet release` and `stet prove` of callers: README.md's three examples, the demo, a small program
  for each call, and a package that wraps this one. `stet release` of the package itself passes.
- Three older versions (2c48844, b6189d5 and d4fe192), with 3,000 random projects each. Their saved
  runs all read back and skip the same tests. The last two also give the very same plans.
- Eleven real Python tests, traced with strace, under seven changes. Each one that was skipped was
  run again, to see whether its output had changed. Gaps 10 and 11 came from this.
- Saves of up to 2.3 GB, from 20,000 tests with 1,000 reads each. That one is written and read back
  in 6 s, and planned in 1 s.
- One test with 200,000 gaps, fallbacks, checks, listings, patterns or misses in its scratch, and a
  snapshot with 200,000 empty groups. Each step took under a second.

Callers built for JavaScript or WebAssembly weren't tried.

### Bug: a program that calls `add_group` or `checked_group` can't be released
**Input.** With Stet 20270105-b000e3838, run `stet new caller tool`, and empty its src/ and test/.
In it, run `stet add PATH/TO/THIS/FOLDER local/rerun`, and save README.md's second example (under
"Searches by pattern, and checks") as src/main.stet. Run `stet needs src/main.stet --fix`, and then
`stet release`. This shorter program fails too:

```stet
import local/rerun { Snapshot }

fn main() {
  var now = Snapshot()
  now.add_group("g")
  Console.print("{now.groups.size}")
}
```

**Right answer.** It's released. SPEC.md asks for "a package that other programs import", and these
callers have no claims of their own. README.md's other two examples are released. So is the shorter
program with the package as it was at b6189d5, though not at d4fe192.

**What it did.** No release is built, and a plain `stet prove` fails in the same way. For the
example, it says:

```text
deps/local.rerun/src/snapshot.stet:23: not proved: its proof doesn't get past `Name.parse`, and Stet can't say why.
deps/local.rerun/src/record.stet:36: not proved: its proof doesn't get past `Name.parse`, and Stet can't say why.
release: FAILED: 2 claims aren't proved (deps/local.rerun/src/record.stet:36, deps/local.rerun/src/snapshot.stet:23).
```

Any one of these is enough, in a caller that's released without it:

| The caller uses | What isn't proved |
|-|-|
| `snapshot.add_group` | src/snapshot.stet:23 |
| `json.decode<Snapshot>(json.encode(snapshot))` | src/snapshot.stet:23 |
| `record.checked_group` | src/record.stet:36 |

So a runner that keeps its snapshot for next time, as README.md advises, can't be released. Nor can
a package that calls `add_group`. `stet build` works, and the program then prints the right answers.
`stet prove deps` proves all 250 claims, but the release still fails afterward. Stet says that this
may be a gap of its own. The gate doesn't show it.

### Bug: `stet prove --thorough` fails in a program that makes a plan
**Input.** The same steps with README.md's first or third example, and `stet prove --thorough` in
place of `stet release`.

**Right answer.** It passes, as it does in this repository, and as `stet release` does for the same
callers. A project with a gate like this one's couldn't land a change that uses the package.

**What it did.** It failed for all three examples, and for a caller with just one read and one plan:

```text
deps/local.rerun/src/search.stet:51: not proved: no proof was found. The search reached its limit where the function ends at line 58.
  It couldn't prove `patterns.has(pattern)` when `result.has(pattern)`.
```

### For the owner to decide
These follow the written rules too, and are numbered on from those above.

A test can be skipped though it would now see something else:

10. **An item that's moved or linked into scratch.** A test made `work`, hard-linked `data/in.txt`
    as `work/in`, and read that. Another moved it there and back. Both were skipped once
    `data/in.txt` was edited, and both printed something else when they were run. A copy is safe,
    since it's traced as a read. README.md doesn't tell runners to record a read of what's moved or
    linked.
11. **Resolving links and `..` loses a dependency.** README.md tells runners to settle both first.
    A test read `current/conf`, where `current` is a link to `v1`, so it's recorded as `v1/conf`.
    It's skipped once the link points to `v2`, though that's reported if the link is in the
    snapshot. One that read `v1/../data/in.txt` is skipped once `v1` is gone, and fails if it's run.
    README.md doesn't say to record the link, or the group that was passed through.

A test can be rerun every time for nothing:

12. **An empty name is taken for `.`.** Python says no to `isdir("")`, as when a test checks the
    folder of a bare file name. Recorded as `checked_group("", false)`, that always gets ". is now a
    group". `missed("")` makes the record incomplete.
