# Notes

## Open questions
- **What is a conflict?** The spec doesn't say which properties may have several values. So any
  subject with two or more values for one property is listed as a conflict, for a person to judge.
- **Does "everywhere" include properties?** It's taken to. A merge replaces the name wherever it is a
  whole subject, property or value. It leaves alone a longer name that only contains it.
- **What becomes of a merged name?** It stays as an alias of the name that was kept, so that an old
  survey can't bring the duplicate back.

## Rules that must always hold
1. All three orders show exactly the same facts, after any kill or power cut.
2. A change that was reported as done is never lost, and one that was cut short is all there or not
   there at all.
3. A lookup gives exactly the facts that match, and their true count, from an order that begins with
   the parts that I know.
4. A merge loses nothing that we know: facts that become the same are kept once, and facts that
   disagree all stay visible.
5. However often a merge is stopped and resumed, it ends the same, with no fact under the old name.
6. A damaged file is reported, and never read as if it held other facts.
