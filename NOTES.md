# Notes

## Open questions
- **What is a group?** SPEC.md doesn't say. Here names are paths, and a group is like a folder: `a/b`
  is a member of `a`. So a caller can't add an item and forget to add it to its group.
- **What is an item "changed" from?** Tests may have last run at different times, and no record
  mentions an unwatched item. So the caller also gives an earlier snapshot. It's used only for the
  list of unwatched changes, and each verdict is judged by its own record.
- **Can an empty record be complete?** Here it can't, and its test is run. Every test depends at
  least on its own code, so an empty record most likely means that tracing was broken.

## Rules that must always hold
1. A test is skipped only if it passed and everything it observed is unchanged.
2. Creating an item that a test once looked for in vain always selects that test.
3. New tests and tests with incomplete records are always run.
4. No test is rerun for nothing: each comes with reasons, and every reason is true.
5. No test is lost: each one is either rerun or skipped, and never both.
6. A changed item that no test watches is always reported, and nothing else is.
