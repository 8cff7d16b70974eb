# Notes

## Open questions about the spec
None.

## What must always hold
1. No two records in the output break a key as I've declared it, with all of its options.
2. Records are merged only when a declared key forces it. The keys alone decide the merges, their reasons
   and the new ids.
3. A key never joins records by a null, as I've spelled it, except in a column that it lists in
   `blanks_match`. Nor does it join a record that its `where` leaves out.
4. Every old identifier leads to exactly one new one, and every reference follows its record.
5. Records that I marked as separate are never joined: the run stops, and shows why.
6. No value vanishes unreported: it's in the output or in lost.csv, even if `newest` replaced it. If a
   column that `newest` lists doesn't get its newest value, that cell is in warnings.csv too.
7. Every value that my winning record didn't have is listed in filled.csv, once, and nothing else is.
8. A column that I keep blank is never filled.
9. The reasons given for a merge are true, and rest only on earlier merges.
10. Every new cycle is listed, and no other.
11. My exports are never changed, and the output is there in full or not at all.

## Other rules
- A key value that loses still forces a merge. If A and B share a domain, and B and C share a tax
  number that loses to A's, all three are merged.
- A blank is a cell with nothing in it, `""`, or the schema's spelling of a null, quoted or not. A
  space isn't blank. Blanks match nothing, not even each other, except under `blanks_match`. If that
  lists all of a key's columns, the records that are blank in all of them become one.
- The earliest record's values win: the first export's, and within an export the earlier row's. A blank
  is filled from the next record that has a value, unless its column is in `keep_blank` or in any of its
  table's `blanks_match` or `where`, or that would complete a key that this record doesn't have, as
  that key compares. That value is then reported as lost.
- Blanks are filled one at a time, in the order of the output's columns. So a record that `where` leaves
  out may fill part of that key, but never the blank that would complete it.
- The columns that `newest` lists are chosen after that, each from the newest record that has a value
  in it. The other columns come out just as they would without `newest`.
- If the earliest record meets a key's `where`, `newest` passes over the records that it leaves out, in
  that key's `columns` other than those that the `where` tests. That goes by the values as exported, even
  if the merged record then moves into the `where` or out of it. A column that's in several such keys
  takes a value only from a record that none of them passes over. If no such record has one, the column
  comes out as it would without `newest`.
- The newest record is the one whose `by` is greatest, as exported, compared as text by code points. A
  blank is older than any value, and on a tie the earlier record wins.
- Newest values may make up a key that none of the record's sources has, or move the record into a
  `where` or out of it, so long as no two output records then break a key.
- If some would, the one that has that key from a single source keeps it, or else the earliest does. In
  each of the others, that key's columns and its `where` columns go back to what they'd be without
  `newest`. All such clashes are settled at once, and then any that this causes, until none is left.
- A cell is `not newest` if it differs from the value of the newest of all its records that has one. So
  a passed-over record gets no warning if it isn't that one, or if the cell has its value anyway. Case
  counts there, even under `ignore_case`, and references are the same if they lead to the same new record.
- An export has the same cycle if it has one of the same length, whose records became the output's, in the
  same order. It needn't be those records that gave the references. So a cycle that a merge shortens is
  new, as when two who manage each other become one. The same records in two columns count as two cycles.
- Duplicates inside one export are merged too, since the output has to satisfy every key.
- Records that would match only if they were already one, as in a cycle of references, stay apart.
- Ids and values are compared as text, so 7 isn't 07, and spaces count. So does case, except in a key's
  `ignore_case` columns. A `where` text and the spelling of a null are exact even there.
- New ids follow the order of each record's earliest source: the first export's rows, then the
  second's.
- Both exports need every table, with the same columns in any order. The output has the first's order.
- These are refused: a blank or repeated id, a reference to an id that its own export doesn't have, a
  CSV file that the schema doesn't list (unless it's hidden), an unknown name in the schema, a key that
  is empty or includes the id, a `keep_blank` that names the id or an unknown column, a spelling of
  null that's only the digits 0 to 9, and a mark that names no record or the same record twice.
- So are these, in a key: a `blanks_match` or `ignore_case` column that isn't among its `columns`, and
  `ignore_case` or a `where` text on a reference. A `where` can't name the id or an unknown column, or
  have an empty list, a text that counts as blank, or anything but texts and `null`. An empty
  `blanks_match`, `ignore_case` or `where` is the same as having none.
- So is a `newest` that has an unknown name, lacks `by` or `columns`, has the id or an unknown column in
  either, or has a reference as `by`. An empty `columns` takes nothing, but its `by` is checked all the
  same. `"newest": null` is the same as having none, and a column that's listed twice counts once.
- If the schema has no `"null"`, any cell of a row that's exactly `NULL` or `\N` is refused, even if it's
  quoted, is an id or a reference, or is in a record that `where` leaves out. `"null": null` is the same
  as having none. Once the schema has a spelling, any other is text.
- The spelling of a null applies only to the exports' rows, and not to headers or marks.
- One folder can't be both exports, by whatever path or link. Two folders with the same contents can.
- Subfolders of an export, and files that don't end in .csv, are ignored.
- A symbolic link inside an export may not lead out of that folder.
- `--out` is refused, with exit code 2, if it leads to an export or into one, even by way of a link.
- A blank that stays is written as the earliest record had it: the spelling, `""` or nothing, since
  databases read those differently. The spelling is quoted only if CSV needs that.
- A record with no id is called by its line, as in `first:line 5`, in reports and in marks. It isn't
  in ids.csv, and its `new_id` elsewhere is its position among the output's rows.
- lost.csv, filled.csv and warnings.csv are in the order of the output's tables, rows and columns. If a
  cell has both warnings, `cycle` comes first. References are shown as new ids. `kept` is empty wherever a
  blank stayed, however that blank is spelled.
- `filled_from` is the earliest of the merged records that has the value. References count as the same
  value if they lead to the same new record.
- The summary counts a cell as filled if the earliest record had a blank there, even if `newest` chose
  the value, and as replaced if it had another value.
- "Joined by merge 5" names the merge that finally made two records one. If it took several, the rest
  are listed with it in reasons.txt, under the same new record.
- In the reasons, blanks are shown as `blank`, and two blanks count as the same however they're spelled.
  Two values that differ are in the order of the two records. After a key's columns comes a line for
  each `where` column, in the schema's order, even if it's one of the key's columns too.
- In the reasons, a value is a JSON string, with control characters and direction marks escaped. So is
  an id or a column's name that has one of those, starts with a quote, or has both a space and a colon.
  The CSV files and the marks have them as they are.
- The summary's lines on a `where` that no record meets are in order of the schema's tables, then their
  keys, then the exports. A table's name is escaped there as an id is in the reasons.
