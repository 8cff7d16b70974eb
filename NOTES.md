# Notes

## Open questions about the spec
- **Does a key value that loses out still force a merge?** Say A and B share a domain, and B and C
  share a tax number, which loses to A's. We merge all three, since B and C are the same company by a
  declared key. So which records merge never depends on which export comes first.
- **Do blanks match?** We say no, as SQL does of nulls, and we count a quoted `""` as blank too. So
  two top folders named "docs" stay apart under the key (parent, name). A wrong merge is harder to
  undo than a missed one.
- **Which value wins?** The first export's, and within an export the earlier row's. A blank is filled
  from the next record that has a value, unless that would piece together a key that this record
  didn't have, which might be somebody else's. That value is reported as lost.

## What must always hold
1. No two records in the output break a uniqueness rule.
2. Records are merged only when a declared key forces it.
3. Every old identifier leads to exactly one new one, and every reference follows its record.
4. Records that I marked as separate are never joined: the run stops, and shows why.
5. No value vanishes unreported: it's in the output, or in the list of those that lost out.
6. The reasons given for a merge are true, and rest only on earlier merges.
7. My exports are never changed, and the output is there in full or not at all.
