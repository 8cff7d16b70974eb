# Notes

## Open questions about the spec
- **Does a key value that loses out still force a merge?** Say A and B share a domain, and B and C
  share a tax number, which loses to A's. We merge all three, since B and C are the same company by a
  declared key. So which records merge never depends on which export comes first.
- **Do blanks match?** We say no, as SQL does of nulls, and we count a quoted `""` as blank too. So
  two top folders named "docs" stay apart under the key (parent, name). A wrong merge is harder to
  undo than a missed one.
- **Which value wins?** The first export's, and within an export the earlier row's. A blank is filled
  from the next record that has a value, unless that would piece together a key that this record
  didn't have, which might be somebody else's. That value is reported as lost.
- **Should a blank be filled when it means something?** We always fill it, and no report says so. A
  user with no `deleted_at` in the first export and one in the second comes out deleted. If Bob reports
  to Ann in one export and Ann to Bob in the other, each comes out reporting to the other, a cycle that
  neither export had. We could list each filled blank, or let the schema name columns not to fill.
- **Is `NULL`, `\N` or a space a blank?** We say no, since it could be a real value. So if a tool
  exports nulls that way, all the records with no tax number are merged into one, and only reasons.txt
  shows it. The schema could say how nulls are spelled.
- **Is a blank line a record in a table with one column and no id?** We skip it, as we do everywhere.
  But that's how Postgres writes a row whose only value is null, and such a row is then dropped without
  a word. We could keep it, and then a stray blank line would add a record. Or we could refuse it.
- **Should one folder be accepted as both exports?** We accept it. Each record that has a whole key is
  merged with itself, and each of the others comes out twice. We could refuse it as a likely slip.
- **Should an empty `--out` folder be accepted?** We replace it, which keeps the output whole or absent.
  But it then has the user's own group, so a folder that was shared with one group may be open to
  another. We could insist on a new folder.

## What must always hold
1. No two records in the output break a uniqueness rule.
2. Records are merged only when a declared key forces it.
3. Every old identifier leads to exactly one new one, and every reference follows its record.
4. Records that I marked as separate are never joined: the run stops, and shows why.
5. No value vanishes unreported: it's in the output, or in the list of those that lost out.
6. The reasons given for a merge are true, and rest only on earlier merges.
7. My exports are never changed, and the output is there in full or not at all.

## Other rules
- Duplicates inside one export are merged too, since the output has to satisfy every key.
- Records that would match only if they were already one, as in a cycle of references, stay apart.
- Ids and values are compared as text, so 7 isn't 07, and case and spaces count.
- New ids follow the order of each record's earliest source: the first export's rows, then the
  second's.
- Both exports need every table, with the same columns in any order. The output has the first's order.
- These are refused: a blank or repeated id, a reference to an id that its own export doesn't have, a
  CSV file that the schema doesn't list (unless it's hidden), an unknown name in the schema, a key that
  is empty or includes the id, and a mark that names no record or the same record twice.
- Subfolders of an export, and files that don't end in .csv, are ignored.
- A symbolic link inside an export may not lead out of that folder.
- `--out` is refused, with exit code 2, if it leads to an export or into one, even by way of a link.
- Blank lines in a CSV file are skipped. A cell that's `""` is written back as `""`, and one with
  nothing in it as nothing, since databases read those differently.
- A record with no id is called by its line, as in `first:line 5`, in reports and in marks. It isn't
  in ids.csv, and its `new_id` elsewhere is its position among the output's rows.
- In lost.csv, references are shown as new ids. `kept` is blank if a value was left out so as not to
  piece a key together.
- "Joined by merge 5" names the merge that finally made two records one. If it took several, the rest
  are listed with it in reasons.txt, under the same new record.
- In the reasons, a value is a JSON string, with control characters and direction marks escaped. So is
  an id or a column's name that has one of those, starts with a quote, or has both a space and a colon.
  The CSV files and the marks have them as they are.
