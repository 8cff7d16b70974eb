# Notes

## Open questions about the spec
None.

## What must always hold
1. No two records in the output break a key as I've declared it, with all of its options.
2. Records are merged only when a declared key forces it. The keys alone decide the merges, their reasons
   and the new ids.
3. A key never joins records by a null, as I've spelled it, except in a column that it lists in
   `blanks_match`. Nor does it join a record that its `where` leaves out.
4. Every old identifier leads to exactly one new one, and every reference follows its record.
5. Records that I marked as separate are never joined: the run stops, and shows why.
6. No value vanishes unreported: it's in the output or in lost.csv, even if `newest` replaced it. If a
   column that `newest` lists doesn't get its newest value, that cell is in warnings.csv too.
7. Every value that my winning record didn't have is listed in filled.csv, once, and nothing else is.
8. A column that I keep blank is never filled.
9. The reasons given for a merge are true, and rest only on earlier merges.
10. Every new cycle is listed, and no other.
11. My exports are never changed, and the output is there in full or not at all.

## Other rules
### Input
- A blank is a cell with nothing in it, `""`, or the schema's spelling of a null. A space isn't blank.
- The spelling of a null applies only to the exports' rows, and not to headers or marks.
- Ids are compared as text, as values are, so 7 isn't 07, and spaces count. A `where` text and the
  spelling of a null are exact even in an `ignore_case` column.
- Both exports need every table, with the same columns in any order. The output has the first's order.
- Subfolders of an export are ignored, and a symbolic link inside one may not lead out of it.
- Two folders with the same contents may be the two exports.

### What's refused
- These are refused: a blank or repeated id, a reference to an id that its own export doesn't have, an
  unknown name in the schema, a key that is empty or includes the id, a `keep_blank` that names the id or
  an unknown column, and a mark that names no record or the same record twice. A hidden CSV file isn't
  refused for being left out of the schema.
- So are these, in a key: a `blanks_match` or `ignore_case` column that isn't among its `columns`, and a
  `where` that names the id or an unknown column, or has an empty list, a text that counts as blank, or
  anything but texts and `null`. An empty `blanks_match`, `ignore_case` or `where` is the same as having
  none.
- So is a `newest` that has an unknown name, lacks `by` or `columns`, has the id or an unknown column in
  either, or has a reference as `by`. An empty `columns` takes nothing, but its `by` is checked all the
  same. `"newest": null` is the same as having none, and a column that's listed twice counts once.
- An undeclared `NULL` or `\N` is refused even if it's quoted, or is in a record that `where` leaves out.
  `"null": null` is the same as having none.

### Merging
- Duplicates inside one export are merged too, and there the earlier row is the earlier record.
- Records that would match only if they were already one, as in a cycle of references, stay apart.
- If `blanks_match` lists all of a key's columns, the records that are blank in all of them become one.

### Values
- Blanks are filled one at a time, in the order of the output's columns. So a record that `where` leaves
  out may fill part of that key, but never the blank that would complete it. Whether the giving record has
  the key is judged as that key compares.
- A record's age is its own `by` as exported, and not a value that filled its blank.
- A record that a `where` keeps from giving its newest value is *barred* from that column. It stays barred
  even if the merged record then moves out of that `where`, and moving into one bars nothing. A column
  that's in several such keys takes a value only from a record that none of them bars.
- Newest values may make up a key that none of the record's sources has, or move the record into a
  `where` or out of it, so long as no two output records then break a key.
- If some would, all those clashes are settled at once, and then any that this causes, until none is
  left. A record that gives way has that key's columns and its `where` columns as they'd be without
  `newest`.

### Reports
- Two references count as the same value if they lead to the same new record, and are shown as new ids.
- A cell that has its newest value anyway isn't `not newest`, even if the record with that value is
  barred. Case counts there, even under `ignore_case`.
- An export has the same cycle if it has one of the same length, whose records became the output's, in the
  same order. It needn't be those records that gave the references. So a cycle that a merge shortens is
  new, as when two who manage each other become one. The same records in two columns count as two cycles.
- In the tables, a blank that stays is written as the earliest record had it: the spelling, `""` or
  nothing, since databases read those differently. The spelling is quoted only if CSV needs that. In
  lost.csv, `kept` is empty wherever a blank stayed.
- A record with no id is called by its line, as in `first:line 5`, in reports and in marks. It isn't
  in ids.csv, and its `new_id` elsewhere is its position among the output's rows.
- lost.csv, filled.csv and warnings.csv are in the order of the output's tables, rows and columns. If a
  cell has both warnings, `cycle` comes first.
- The summary's lines on a `where` that no record meets are in order of the schema's tables, then their
  keys, then the exports. A table's name is escaped there as an id is in the reasons.

### Reasons
- "Joined by merge 5" names the merge that finally made two records one. If it took several, the rest
  are listed with it in reasons.txt, under the same new record.
- Two blanks are shown as one `blank`, however they're spelled. Two values that differ are in the order
  of the two records. After a key's columns comes a line for each `where` column, in the schema's order,
  even if it's one of the key's columns too.
- A value is a JSON string, with control characters and direction marks escaped. So is an id or a
  column's name that has one of those, starts with a quote, or has both a space and a colon. The CSV files
  and the marks have them as they are.
