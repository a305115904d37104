# Notes

## Open questions
None.

## Rules that must always hold
1. A test is skipped only if it passed and everything it observed is unchanged, apart from what it
   found in its scratch (rule 8). New tests and tests with incomplete records are always run.
2. Creating an item that a test once looked for in vain always selects that test.
3. A search by pattern or a check selects its test exactly when it would now get another answer,
   apart from a check of its scratch (rule 8). So creating anything that matches a test's pattern
   always selects that test.
4. No test is rerun for nothing: each comes with reasons, and every reason is true, counts included.
5. A test never gets more than five reasons about the members of one group, or about the matches of
   one pattern.
6. No test is lost: each one is either rerun or skipped, and never both.
7. A changed item that no test watches is always reported, and nothing else is. A test watches it in
   just the five ways that README.md lists. Making a name isn't one of them.
8. A name that a test made, and everything inside it, is that test's scratch from then on. Reading
   it, listing it or finding that it's there never gets the test rerun, and watches nothing. A miss
   there still counts, and so does a no to a check, unless that check had got a yes before the name
   was made.
9. A test that made a name is never skipped once the group that it made it in is gone, unless that
   group was already its scratch. That leaves out runs that were saved before this rule.
10. Planning doesn't go through every item for every test, and no pattern makes it hang.
11. A program that only uses the package can be released, whichever calls it makes.

## Other rules
Reasons:
- They come in this order: the verdict, the causes of an incomplete record, an empty record, and
  then reads, listings, misses, checks for items, checks for groups and searches by pattern. A
  listing gives its additions before its removals, and a search gives its removals first.
- An item that became a group, or the reverse, counts as one removed and one added. A listed group
  that's gone gets one reason, and no count of its members.
- A yes that's no longer true gives "NAME is gone" or "the group NAME is gone". A no gives "NAME is
  now an item" or "NAME is now a group", beside any reason for a miss of that name.
- A missed name that now exists is said to shadow each item that was used in its place and is still
  there, or if there's none, just to exist.

Watching:
- A failed or incomplete run still watches what it recorded. A deleted test watches nothing, and nor
  does a new one until it has been run.
- Empty groups that come or go aren't reported as unwatched changes.

Names and patterns:
- An empty group isn't the same as a missing one, and a name may be both an item and a group.
- Two patterns can match the same names and still be different patterns, as `a/**` and `a/**/**`
  are.

Recording:
- Recording never fails. An observation with a bad name, member, pattern or found name is left out
  of the record as a whole. The cause that it leaves quotes the first bad member or found name.
- A no to "is `.` a group" is recorded, and its test is always rerun with ". is now a group".
- A test with two views of one name still watches that name. The later of two fingerprints,
  listings, answers or results is the one that's kept.
- Only views of the same name are compared, and a search by pattern only with itself. A test that
  lists `g` without `x`, and then reads `g/x`, has a complete record. It's always rerun, with a
  reason such as "x was added to g".
- Making a name undoes nothing that came before. A clash of two views stays, and a test that read
  `x`, and then made, deleted and missed it, is always rerun. The yes that comes from making a name
  in a group outlasts a later no, as any other yes does, once that group is scratch.

Saving:
- Extra fields in a saved run are ignored, and aren't saved again.
