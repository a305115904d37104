# Reviews

## 2027-01-07, at 534e19c
One bug: some patterns make a plan take minutes. No wrong plan was found.

### What was tried
All of it went through a separate program that added the package with `stet add`.
- 20,000 random projects, with three tests each, against a model written apart from the code. They
  mixed every kind of observation with scratch, odd spellings, Unicode and saving, even in the
  middle of a run. Every reason and every unwatched change agreed.
- Scratch beside misses, checks, searches, leftovers, names that share a prefix, and bad names.
- Saved runs with nulls, repeated fields, wrong counts, misspelled names and trailing text.
- README.md's three examples, and the four timing scripts.
- 200,000 items in one group, names 400 parts deep, and 20,000 patterns in several layouts.

### Bug: a plan takes minutes when tests' patterns are combinations of common parts
**Input.** Golden files for a test matrix, where A, B, C and D each go from 0 to 11:
- The 207,360 items are `tests/golden/osA/v1/archB/v1/pyC/v1/caseD/outK.json`, for K from 0 to 9.
- Each of 20,736 tests passed, and made one search, by
  `tests/golden/osA/*/archB/*/pyC/*/caseD/*.json` with its own A to D. It found its ten items.
- Nothing has changed, so `before` and `now` are the same.

**Right answer.** Every test is skipped, in a few seconds at most. README.md said about 0.2 s for
20,000 tests with a pattern each among 200,000 items, and the ticket for searches allowed a few
seconds at that size. With `v1` in place of the three `*` parts, the same items and matches take
0.45 s.

**What it did.** It skipped every test, but `plan` took 162 s. Smaller matrices are slow too, each
with about 20,000 tests and 200,000 items. Here P is
`packages/integration/src/test/resources/golden`.

| Each test's pattern | Values | Plan |
|-|-|-|
| `P/target_A/*/config_B/*/case_C.json` | 27 × 27 × 27 | 59 s |
| The same | 10 × 20 × 100 | 18 s |
| `P/suite_A/**/case_B.*.json` | 141 × 141 | 21 s |
| `golden/suiteA/*/caseB.json` | 141 × 141 | 5 s |

### For the owner to decide
Each of these follows the rules as they're written, but could hurt a user.

A test can be skipped though it might now fail:
1. **Making a name doesn't depend on its place.** A test made `out/log.txt` and read it. It's
   skipped when there's no group `out`, or `out` is an item, though the write would then fail. The
   loss of an empty `out` isn't reported either. README.md doesn't tell runners to record a check of
   the group that a test writes in.
2. **Scratch can swallow a name that isn't a file.** README.md suggests `env/LANG` for a variable. A
   test that creates a folder `env`, as for a Python environment, and then reads `env/LANG`, is
   skipped when that changes. The edit is reported only if no other test watches it.
3. **`made` is taken on trust.** If a runner calls it for an append to `db`, the test is skipped
   whatever `db` held. README.md warns of this.
4. **Extended globs are taken as plain text.** A search by `fx/@(a|b).json` that found nothing is
   skipped once `fx/a.json` is created. `[`, `{` and `\` make a record incomplete for this reason.
5. **A save has no checksum.** With the missed name `m` damaged to `n`, the run reads back, and
   creating `m` doesn't select it.

A test can be rerun every time for nothing:

6. **A miss or a no inside its own scratch** (the first open question in NOTES.md). A test made
   `work`, missed `work/out`, and then wrote it and left it. It gets "work/out now exists", though
   it starts from an empty `work` on every run.
7. **Clearing its own leftovers.** A test listed last time's `work`, deleted it, and made it again.
   If the runner records a miss before `made`, as README.md advises for a creation that could fail,
   the record is incomplete: "work changed while the test ran". Without the miss, it's skipped.
8. **A search by pattern inside its own scratch,** as the ticket asks. A test made `w`, and found
   `w/a.json` by `w/*.json`. Once `w` is deleted it gets "w/a.json no longer matches w/*.json". A
   listing of `w` would be let off, yet README.md advises a search in place of a listing.
9. **A search inside a folder with `[` in its name,** as in `app/[id]/*.ts`. The record is always
   incomplete, since there's no way to escape the bracket.
