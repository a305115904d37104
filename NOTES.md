# Notes

## Open questions
- **Should a test's reasons be limited?** It gets one for each member that came or went in a group
  that it listed, so a plan grows as tests times members. With 20,000 tests, 1,000 new members take
  2 GB, and 10,000 would take 20 GB. One reason for each group, with a count, would avoid that, but
  would change `Reason`, and a test would no longer get every reason.
- **Does a listing watch a new item that no test reads?** Here it does, since the test is rerun. So
  if one test lists `.`, nothing in a whole new top-level group is reported as unwatched. Counting
  only reads and misses would report it, along with each new fixture that a test is about to read.
- **Should a test be able to miss just an item, or just a group?** Here a miss means that there was
  neither. A search that passes over the folder `foo` and reads `foo/index.js` has to list `foo`.
  If it's recorded as a miss, the test is always rerun.
- **What is a group?** SPEC.md doesn't say. Here names are paths, and a group is like a folder:
  `a/b` is a member of `a`. So a caller can't add an item and forget to add it to its group.
- **What is an item "changed" from?** Tests may have last run at different times, and no record
  mentions an unwatched item. So the caller also gives an earlier snapshot. It's used only for the
  list of unwatched changes, and each verdict is judged by its own record.
- **Can an empty record be complete?** Here it can't, and its test is run. Every test depends at
  least on its own code, so an empty record most likely means that tracing was broken. But one with
  only listings or misses is trusted, though the same could be said of it.

## Rules that must always hold
1. A test is skipped only if it passed and everything it observed is unchanged.
2. Creating an item that a test once looked for in vain always selects that test.
3. New tests and tests with incomplete records are always run.
4. No test is rerun for nothing: each comes with reasons, and every reason is true.
5. No test is lost: each one is either rerun or skipped, and never both.
6. A changed item that no test watches is always reported, and nothing else is.

## Other rules
- Tests keep the order that they were given in, among both the reruns and the skipped.
- A test gets every reason that applies, and not just the first. A missed name that now exists is
  said to shadow each item that was used in its place and is still there, or if there's none, just
  to exist.
- A failed or incomplete run still watches what it recorded. A deleted test watches nothing, and nor
  does a new one until it has been run.
- A listing watches members come and go, and not their contents. Empty groups that come or go aren't
  reported as unwatched changes.
- If groups come or go along with an item, a test also watches that item if it listed or missed one
  of them, or listed the group that holds them.
- An empty group isn't the same as a missing one, and a name may be both an item and a group.
- A group that takes a missed name selects the test, just as an item would.
- Recording never fails. A bad name, or a listing with a bad member, isn't recorded, and makes the
  record incomplete. So do two views of one name, whose test still watches that name.
- Views of different names aren't compared. A test that lists `g` without `x`, and then reads `g/x`,
  has a complete record. It's always rerun, with a reason such as "x was added to g".
- A saved run is refused if it lacks a field, or has a name that isn't in its one spelling. Extra
  fields are ignored.
