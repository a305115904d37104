# Notes

## Open questions
None.

## Rules that must always hold
1. A test is skipped only if it passed and everything it observed is unchanged, apart from what it
   found in its scratch (rule 10).
2. Creating an item that a test once looked for in vain always selects that test.
3. New tests and tests with incomplete records are always run.
4. No test is rerun for nothing: each comes with reasons, and every reason is true, counts included.
5. No test is lost: each one is either rerun or skipped, and never both.
6. A changed item that no test watches is always reported, and nothing else is. A test watches it in
   just five ways. It read the item, or it looked in vain for that very name. Or the item was
   created or removed, and the test listed the group that it's directly in, asked whether that very
   name is an item, or searched by a pattern that the item matches. Making a name isn't one of them,
   and nor is a read, a listing or a yes in its scratch.
7. A test never gets more than five reasons about the members of one group, or about the matches of
   one pattern.
8. A search by pattern or a check selects its test exactly when it would now get another answer. So
   creating anything that matches a test's pattern always selects that test. A check about scratch
   counts only if it got a no, and hadn't got a yes before the name was made.
9. Planning doesn't go through every item for every test, and no pattern makes it hang.
10. Reading back what it made never gets a test rerun. Nor does listing it, or finding that it's
    there. A name that a test made, and everything inside it, is that test's scratch from then on.
11. Scratch changes nothing for a record in which nothing was made.
12. A test that made a name is never skipped once the group that it made it in is gone, unless that
    group was already its scratch. That leaves out runs that were saved before this rule.
13. A program that only uses the package can be released, whichever calls it makes.

## Other rules
- Names are paths, and groups are like folders: `a/b` is a member of `a`.
- The caller gives the earlier snapshot. It's used only for the list of unwatched changes, and each
  verdict is judged by its own record.
- A test with an empty record is rerun. One with only listings, misses, checks or searches by
  pattern is trusted.
- `missed` means that there was neither an item nor a group. A search that passes over the folder
  `foo` has to record that `foo` isn't an item, or list it, or its test is always rerun.
- Tests keep the order that they were given in, among both the reruns and the skipped.
- A test gets every reason that applies, with one exception. If a group that it listed still exists,
  and the members added and removed since come to six or more, it gets one reason with both counts
  in place of one for each member. The same goes for the matches of a pattern. An item that became a
  group, or the reverse, counts as one removed and one added. The limit is for each group and each
  pattern, and other reasons about an item stay. The causes of an incomplete record don't count
  toward it.
- A yes that's no longer true gives "NAME is gone" or "the group NAME is gone", just once even if
  the test also read or listed it. A no gives "NAME is now an item" or "NAME is now a group", beside
  any reason for a miss of that name.
- A no to "is `.` a group" is recorded, and its test is always rerun with ". is now a group".
- `a/**` matches `a` itself, as an item or a group, since `**` may stand for no parts. `a/*` and
  `a/*/` are different patterns, and so are `a/**` and `a/**/**`.
- A missed name that now exists is said to shadow each item that was used in its place and is still
  there, or if there's none, just to exist.
- A failed or incomplete run still watches what it recorded. A deleted test watches nothing, and nor
  does a new one until it has been run.
- A listing watches members come and go, and not their contents. Empty groups that come or go aren't
  reported as unwatched changes.
- Listing or missing a group further up doesn't watch an item. So a change can both select a test
  and be reported as unwatched.
- An empty group isn't the same as a missing one, and a name may be both an item and a group.
- A group that takes a missed name selects the test, just as an item would.
- Recording never fails. A bad name or pattern, a listing with a bad member, or a search that found
  a name that's bad or doesn't match, isn't recorded, and makes the record incomplete. The cause
  quotes the first such member or found name.
- Two views of one name make a record incomplete, and its test still watches that name. They are:
  two fingerprints, listings or answers to one question; a miss with a read, a listing or a yes;
  "not an item" with a read; and "not a group" with a listing. So do two results for one pattern.
  The later of two fingerprints, listings, answers or results is the one that's kept.
- Once a name is scratch, no view of it clashes with another or replaces it. Making a name undoes
  nothing: what the test saw of it before still counts, and so do two views from before.
- A miss, or a no to a check, counts even when the name is already scratch. So a test that read `x`,
  and then made, deleted and missed it, is always rerun.
- If a check said yes before the test made that name, and no afterward, the yes counts. That goes
  for the yes that comes from making a name in a group, too.
- A listing with a bad member makes a record incomplete even if the group is scratch.
- A search by pattern is compared only with itself, and not with a read, listing, miss or check.
- Views of different names aren't compared. A test that lists `g` without `x`, and then reads `g/x`,
  has a complete record. It's always rerun, with a reason such as "x was added to g".
- A saved run is refused if it has lost a field, or has a name or a pattern that isn't in its one
  spelling. Extra fields are ignored. One with no checks, searches by pattern or scratch is saved
  just as it was before they existed.
