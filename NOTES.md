# Notes

## Rules that must always hold
1. A test is skipped only if it passed and everything it observed is unchanged.
2. Creating an item that a test once looked for in vain always selects that test.
3. New tests and tests with incomplete records are always run.
4. No test is rerun for nothing: each comes with reasons, and every reason is true, counts included.
5. No test is lost: each one is either rerun or skipped, and never both.
6. A changed item that no test watches is always reported, and nothing else is. A test watches it in
   just three ways: it read the item; it looked in vain for that very name; or the item was created
   or removed, and the test listed the group that it's directly in.
7. A test never gets more than five reasons about the members of one group.

## Other rules
- Names are paths, and groups are like folders: `a/b` is a member of `a`.
- The caller gives the earlier snapshot. It's used only for the list of unwatched changes, and each
  verdict is judged by its own record.
- A test with an empty record is rerun. A record with only listings or misses is trusted.
- `missed` means that there was neither an item nor a group. A search that passes over the folder
  `foo` has to list it, or its test is always rerun.
- Tests keep the order that they were given in, among both the reruns and the skipped.
- A test gets every reason that applies, with one exception. If a group that it listed still exists,
  and the members added and removed since come to six or more, it gets one reason with both counts
  in place of one for each member. An item that became a group, or the reverse, counts as one
  removed and one added. The limit is for each group, and other reasons about an item in it stay.
- A missed name that now exists is said to shadow each item that was used in its place and is still
  there, or if there's none, just to exist.
- A failed or incomplete run still watches what it recorded. A deleted test watches nothing, and nor
  does a new one until it has been run.
- A listing watches members come and go, and not their contents. Empty groups that come or go aren't
  reported as unwatched changes.
- Listing or missing a group further up doesn't watch an item. So a change can both select a test
  and be reported as unwatched.
- An empty group isn't the same as a missing one, and a name may be both an item and a group.
- A group that takes a missed name selects the test, just as an item would.
- Recording never fails. A bad name, or a listing with a bad member, isn't recorded, and makes the
  record incomplete. So do two views of one name, whose test still watches that name.
- Views of different names aren't compared. A test that lists `g` without `x`, and then reads `g/x`,
  has a complete record. It's always rerun, with a reason such as "x was added to g".
- A saved run is refused if it lacks a field, or has a name that isn't in its one spelling. Extra
  fields are ignored.
