# Notes

## Open questions
- **What is a group?** SPEC.md doesn't say. Here names are paths, and a group is like a folder: `a/b`
  is a member of `a`. So a caller can't add an item and forget to add it to its group.
- **What is an item "changed" from?** Tests may have last run at different times, and no record
  mentions an unwatched item. So the caller also gives an earlier snapshot. It's used only for the
  list of unwatched changes, and each verdict is judged by its own record.
- **Can an empty record be complete?** Here it can't, and its test is run. Every test depends at
  least on its own code, so an empty record most likely means that tracing was broken.

## Rules that must always hold
1. A test is skipped only if it passed and everything it observed is unchanged.
2. Creating an item that a test once looked for in vain always selects that test.
3. New tests and tests with incomplete records are always run.
4. No test is rerun for nothing: each comes with reasons, and every reason is true.
5. No test is lost: each one is either rerun or skipped, and never both.
6. A changed item that no test watches is always reported, and nothing else is.

## Other rules
- Tests keep the order that they were given in, among both the reruns and the skipped.
- A test gets every reason that applies, and not just the first. A missed name that now exists is
  said to shadow each item that was used in its place and is still there, or if there's none, just
  to exist.
- A failed or incomplete run still watches what it recorded. A deleted test watches nothing, and nor
  does a new one until it has been run.
- A listing watches members come and go, and not their contents. Empty groups that come or go aren't
  reported as unwatched changes.
- If groups come or go along with an item, a test also watches that item if it listed or missed one
  of them, or listed the group that holds them.
- An empty group isn't the same as a missing one, and a name may be both an item and a group.
- A group that takes a missed name selects the test, just as an item would.
- Recording never fails. A bad name, or two different views of one item or group, makes the record
  incomplete.
- A saved run is refused if it lacks a field, or has a name that isn't in its one spelling.
