# unite

`unite` merges two exports of the same application into one renumbered dataset, as when two teams
combine their copies of it. Joining two companies may make their projects collide, which may in turn
join those projects' tags, so it follows that chain reaction until nothing changes.

The folder example/ has two small exports, north and south, and a schema that says what has to be
unique. To merge them, run this from the top of the project:

    stet build
    cd example
    ../tmp/main north south --schema schema.json --out ../tmp/merged

The last command prints:

    12 records became 9.
    Filled 1 blank, listed in filled.csv.

Both exports have the company Acme, so it became one record, and then so did its project Website and
that project's tag. Look at these files in ../tmp/merged next:

- `tables/companies.csv` has the merged companies, with Acme just once.
- `reasons.txt` shows how each of the three merges led to the next.
- `lost.csv` has the values that lost out, such as south's name "Acme, Inc.".
- `filled.csv` shows that Acme's blank tax number was filled from south.

To run it again, remove that folder first. Before you merge real data, read [Limits](#limits).

## What it reads
Each export is a folder with a UTF-8 file `TABLE.csv` for each table, whose first row names the
columns. Blank lines are skipped. One folder can't be both exports. The first export's values win,
except in the columns that `newest` lists. The schema describes the tables:

```json
{
  "tables": {
    "companies": { "unique": [["domain"], ["tax_number"]] },
    "projects": { "references": { "company_id": "companies" }, "unique": [["company_id", "name"]] },
    "tags": { "references": { "project_id": "projects" }, "unique": [["project_id", "label"]] }
  }
}
```

- `unique` lists the keys, each of which is one or more columns. Values have to match exactly, and a
  key that's partly blank matches nothing, unless it has the options below.
- `references` says which table's ids a column holds. Declare them all: any other column is copied
  as it is, old ids and all. A table may refer to itself, and tables may refer to each other.
- `id` names the id column, and is `"id"` unless you say. Write `"id": null` for a table with none,
  such as a join table.
- `keep_blank` lists the columns whose blanks mean something, as in `["deleted_at", "manager_id"]`. They
  are never filled, and a later record's value goes to lost.csv. The same records are merged either way.
- `newest` lists the columns to take from the newest record, as shown below.

Empty cells are blank. If your exports spell a null as text, put that one spelling beside `"tables"`, as
`"null": "NULL"` or `"null": "\\N"`. It can't be digits alone. A cell with exactly that text is then
blank too: it matches no value, refers to nothing, can be filled, isn't reported as lost, and can't be an
id. That holds whether or not the cell is quoted.

If the schema has no `"null"`, a cell that's exactly `NULL` or `\N` is refused, in any column, since it
could win over a real value or join unrelated records. `"null": ""` says that both are ordinary text. With
any other spelling they're text too.

## Keys with options
An entry in `unique` may be an object, in which only `columns` is required:

| The database's unique index | The entry in `unique` |
|-|-|
| `(lower(email))` | `{"columns": ["email"], "ignore_case": ["email"]}` |
| `(parent_id, name) NULLS NOT DISTINCT` | `{"columns": ["parent_id", "name"], "blanks_match": ["parent_id", "name"]}` |
| `(name) WHERE deleted_at IS NULL` | `{"columns": ["name"], "where": {"deleted_at": null}}` |

Each option applies to its own key alone, and a key may have all three.

- `blanks_match` lists the key's columns in which a blank matches any other blank, however it's spelled.
- `ignore_case` lists those that are compared by Unicode's simple case folding, which can't be
  references. É matches é, but not e, and ß doesn't match ss. Values are written unaltered, and a
  spelling that loses goes to lost.csv.
- `where` limits the key to the records that meet every entry, as they were exported. An entry is an
  exact text, `null` for any blank (even `""`), or a list of those, as in `"status": ["open", "held"]`.
  Write a number or a boolean as the text that the exports have. A reference can only have `null`.

A record that `where` leaves out may still merge by another key, and the earliest record's values win
there too. So to keep deleted records apart from live ones, give each of the table's keys that `where`.

A column that's in any `blanks_match` or `where` is never filled, as if it were in `keep_blank`. Nor is
a blank filled if that would complete a key that the giving record doesn't have. So a deleted user's
email can't fill a live user's blank, and goes to lost.csv.

The reasons show how each option was met:

    merge 1: folders first:1 and second:7 have the same
      parent_id: blank
      name: "Docs" and "docs", ignoring case
      where deleted_at: blank
      where status: "open" and "held"

## Taking columns from the newest record
A table may name columns in which the earliest record's values shouldn't win if they're stale:

    "newest": {"by": "updated_at", "columns": ["phone", "title", "updated_at"]}

In each of those, a merged record gets the value of the newest of its records that has one. A blank
never replaces a value. A reference may be listed. The other columns come out as they would without
`newest`, and so does `by` unless it's listed. The same records are merged either way, with the same new
ids and reasons.

The newest record is the one whose `by` is greatest, compared as text by code points. A blank is older
than any value, and on a tie the earlier record wins.

A value that's replaced goes to lost.csv, and the new one to filled.csv. The summary counts these apart
from filled blanks:

    5 records became 2.
    Filled 2 blanks, listed in filled.csv.
    Replaced 2 values, listed in filled.csv.

In three cases a listed column doesn't get the newest value. That then goes to lost.csv, and the cell is
listed in warnings.csv:
- **A key's `where` covers the earliest record, but not the newest,** as they were exported. So a live
  user doesn't get a deleted one's email. This applies just in that key's `columns`, and not in those that
  its `where` tests. The value comes from the newest record that the `where` covers, or if none has one,
  the column is as it would be without `newest`.
- **The earliest record's blank is one that's never filled,** by `keep_blank`, `blanks_match` or `where`.
- **It would break a key.** Say that team and nick are unique together, and only nick is listed. Ann of
  Ops has a newer record in Sales with the nick "bob", but Ops already has a bob. So she keeps her old
  values in that key's columns, and still gets her newest phone. The record that has the whole key from
  one of its sources keeps it, or else the earliest does.

## What it writes
`--out` has to be a new or empty folder, outside both exports, and can't be `.` or a link. It appears
whole or not at all.

| File | What's in it |
|-|-|
| `tables/TABLE.csv` | The merged records, numbered from 1, with their references renumbered too |
| `ids.csv` | The new id for each old one |
| `reasons.txt` | For each merged record, the merges that made it: their keys, and the earlier merges that made those collide |
| `lost.csv` | Each value that lost out, the one that was kept, and the record that it came from |
| `filled.csv` | Each value of a merged record that its earliest source didn't have, whether it filled a blank or replaced a value, and the earliest record that has it |
| `warnings.csv` | The cells to look at, as described below. It's written even if there are none |

A filled blank can change what a record means: a live user may get the other export's `deleted_at`. So the
summary says if any were filled, and `keep_blank` prevents it.

## Warnings
Some results follow the rules, but may not be what you expect. The run still succeeds, and its summary
ends with whichever of these lines apply:

    Made 2 new cycles, listed in warnings.csv.
    Passed over 1 newest value, listed in warnings.csv.
    No record of users in the second export meets the "where" of key 2.

- **`cycle`** in warnings.csv marks each record on a new cycle, as when two people end up managing each
  other, or one manages herself. A cycle leads from a record back to itself by one column that refers to
  its own table. It's new unless one export has the same cycle, record for record. A filled blank, `newest`
  or a merge alone can make one, and its values are left as they are.
- **`not newest`** in warnings.csv marks each cell that `newest` lists, but that doesn't have the value of
  the newest record that has one. The summary counts these as "passed over".
- **A `where` that no record meets** may be misspelled, as `"true"` is if the exports say `t`, and then its
  key merges nothing there. The summary has a line for each key and export, unless that export has no
  records in the table. Keys count from 1 within `unique`.

## Keeping records apart
List pairs of records in a CSV file, as example/separate.csv does:

    table,one,other
    tags,first:100,second:1

If the keys would join a pair, the run writes nothing, and shows just the merges that lead there:

    $ ../tmp/main north south --schema schema.json --out ../tmp/stopped --separate separate.csv
    unite: the keys would join separate records, so nothing was written
    These are marked as separate:
      tags first:100 and second:1, joined by merge 3
    This is the chain of reasons:
      merge 1: companies first:1 and second:7 have the same
        domain: "acme.example"
      merge 2: projects first:10 and second:3 have the same
        company_id: companies first:1 and second:7, joined by merge 1
        name: "Website"
      merge 3: tags first:100 and second:1 have the same
        project_id: projects first:10 and second:3, joined by merge 2
        label: "urgent"

That's one chain that joins the pair. If there's another, it's shown once you've broken this one.

## Exit codes
The exit code is 0 if the output was saved, and 1 if the run stopped for separate records. It's 2 for a
mistake in the command line or the input, and 3 if the output couldn't be saved. If the output was saved
but the summary couldn't be printed, it's 101.

## Limits
These results follow the rules, but may not be what you want. The run doesn't stop for them.

### Reading the exports
- **A reference that you don't declare can merge unrelated records.** Say that Ann and Bob are each user 1
  of their export, and each has a project "Home". If `user_id` is in the key but not in `references`, the
  two projects become Ann's, and nothing is listed as lost. A column that refers to different tables,
  depending on a type column, can't be declared at all.
- **A file that's cut short inside its last cell is accepted,** so a date may be read as `2026-0`.
- **In a table of one column, a null that's written as an empty line is dropped,** and isn't counted.
- **Files with other endings are ignored without a word,** such as `users.csv.1` or `audit.csv.gz`, though
  an `audit.csv` that the schema doesn't list is refused.

### Nulls and keys
- **There's only one spelling of a null,** so use the same one in both exports. With `"null": "\\N"`, two
  users whose email is `NULL` are merged, and a `by` of `NULL` is newer than any date. Other spellings,
  such as `null` and `None`, are text until you declare them.
- **Quotes don't set a text apart from a null.** If the schema spells a null as `NULL`, the surname
  `"NULL"` is taken for one. With any other spelling it's text, but it's still written as a bare `NULL`,
  which a database may load as a null. No report lists that.
- **A key can't count `""` as a value.** Two pages `en,""` both come out under a key on language and slug,
  and a database that reads `""` as an empty text then finds a duplicate. `blanks_match` joins them, but it
  also joins `""` to a null, which `NULLS NOT DISTINCT` keeps apart.
- **`ignore_case` may differ from a database's `lower`** on a few letters, such as İ and ς.

### Choosing values
- **A filled blank can pair values that don't belong together.** An amount and currency of `100,` and
  `5,JPY` become `100,JPY`, since only keys are guarded against that. List such columns in `keep_blank`.
- **`by` needs one sortable format, one length and one time zone,** such as `2026-06-01T09:30:00Z`. As
  text, 9 is greater than 10, and `09:30:00Z` is greater than `09:30:00.5Z`. Beware of tools that leave
  out a fraction that's zero.
- **A blank in the newest record never clears a value.** With both address lines listed, `Old,Flat4` and
  the newer `New,` become `New,Flat4`. A user whose `deleted_at` has since been cleared stays deleted.
- **A deleted record that `newest` makes live keeps its old email** if the newer record has none.
- **A record can give way to a value that nobody ends up with,** since clashes are settled at once. Say
  that Ann and Bob both want the nick "z". Bob gives way to Ann on one key, while Ann gives way to a third
  user on another. Both keep their old nicks, though Bob's newest would then have broken no key.
- **Cycles through several columns or tables aren't looked for.**

### Marks
- **A mark can stop protecting its records without a word.** If you swap the exports, `first:1` names
  another record. So does `first:line 2`, if a new export has a row above it.
- **A mark names just two records.** Other columns are ignored, so a third record under `other2` isn't
  kept apart.

### The output
- **Private exports may give an output that anyone can read,** since a new `--out` follows the umask. An
  empty folder keeps its mode when it's replaced, but not its group or its access list. To keep those in
  force, name a new folder inside it.
- **Ctrl-C during a save leaves the hidden folder `.partial-tree-of-NAME` beside `--out`,** and nothing
  says so.
- **A spreadsheet may run a value that starts with `=`,** since values are written unaltered.

### Time and memory
- **Everything is held in memory.** Six million short records (180 MB) took about 11 seconds and 2.6 GB.
  With every column in `newest`, they took about a third longer, and 3.6 GB.
- **Two unusual shapes take gigabytes from a small input.** If 20,000 records share a key, and the winner
  has a cell of 100 KB, the output is 2 GB, since each line of lost.csv repeats that cell. And 4,000
  records (5 MB), with a key of 300 references that merge one after another, took 4.3 GB of memory.

## What's proved, and what's tested
The proofs start from the parsed schema and the cells that were parsed from each CSV file. They end at
the values that are handed to the CSV writer. They cover every run that finishes. Each heading below is a
rule that you can rely on, with how much of it is proved.

### The exports are read as they are
These are proved:
- Each parsed row becomes exactly one record, with each value under its own column. A reference leads to
  the record with that id, in the declared table and the same export.
- The keys, their options and `newest` are the schema's. The columns kept blank are just those in
  `keep_blank`, a `blanks_match` or a `where`.
- A cell that has the schema's spelling of a null is read as a blank. If the schema has no `"null"`,
  nothing is merged while any row has a cell that's `NULL` or `\N`.
- It merges only after checking that the exports aren't one folder.

Finding and parsing the files is only tested. So is that valid input is accepted, and that bad input is
refused with the right message.

### Records merge just when a key forces it, and no duplicate is left
These are proved:
- No two records in the output break a key, with all of its options.
- Two records are merged if, and only if, a chain of matching keys joins them. Keys are matched on the
  values as exported, **even those that lose**: if A and B share a domain, and B and C share a tax number
  that loses to A's, all three are merged. `keep_blank` and `newest` make no difference to this.
- A blank, however it's spelled, matches nothing, or under `blanks_match` just another blank.
- A record that a key's `where` leaves out never matches by that key, and if all of its table's keys
  leave it out, it's merged with nothing.

Which letters differ only by case is only tested, since the proofs take that from Stet's Unicode library.
So is that `newest` changes neither the new ids nor the reasons.

### Every old id leads to one new one
These are proved:
- Every old record belongs to exactly one new one, and no two in a table get the same new id. ids.csv has
  just one line for each old id, with its new one.
- Each table has just its merged records, with their new ids. A reference follows the record that it
  referred to, and is written as that record's new id.

That new ids count from 1, in the order of the earliest records, is only tested.

### Separate records are never joined
These are proved:
- Each line of `--separate` gives the two records that it names, and the merge is given just those marks.
- The merge stops if, and only if, the keys force together a marked pair. The exit code is then 1, and
  nothing is saved.

That the chain shown is enough to join the pair, with no merge to spare, is only tested.

### The earliest record's values win, except where `newest` lists a column
These are proved:
- Every value in a merged record comes from one of its old records.
- Before `newest` is applied, the earliest record's values win, and the first export comes before the
  second. A blank is filled from the next record that has a value. That record is skipped only if the
  column is kept blank, or if its value would complete a key that it doesn't have itself.
- A column that's kept blank is never filled. A blank that stays is the earliest record's own kind.
- `newest` changes only the columns that it lists, and never puts a blank in place of a value.
- A listed column gets the value of the newest record that has one, and on a tie the earlier record
  wins. There are three exceptions. If a key's `where` covers the earliest record, those that it leaves
  out don't count in the key's columns that it doesn't test. A blank stays if its column is kept blank.
  And if taking all the newest values would break a key, columns that are in a key or a `where` may stay
  as they'd be without `newest`.
- If the earliest record meets a key's `where`, and has a value in one of that key's columns that the
  `where` doesn't test, the merged record's value there comes from a record that meets it too.
- A merged record meets a `where` exactly when its earliest record does, unless `newest` lists one of
  that `where`'s columns.

These are only tested:
- Outside the columns that `newest` lists, a blank is never filled if that would complete a key that the
  giving record doesn't have.
- When newest values would break a key, the right records give way, and in just that key's columns and
  its `where` columns. The proofs alone would let one clash undo `newest` in the key columns of every
  record, in every table.

### Nothing is lost or changed without a word
These are proved:
- lost.csv has one line for each value that its merged record doesn't have in that column, including any
  that `newest` replaced, and no other. A blank is never listed as lost.
- filled.csv has one line for each cell that differs from the earliest record's, and no other. It credits
  the earliest record that has the value. The cell counts as filled if it was blank, and otherwise as
  replaced.
- A cell is `not newest` if, and only if, its column is listed and it doesn't have the value of the newest
  record that has one. That value is then in lost.csv.
- A cell has a `cycle` warning if, and only if, it's on a new cycle. Each such cycle is found just once.
- warnings.csv has one line for each warning that was found.
- A key's `where` is found to be unmet if, and only if, an export has records in that table and none of
  them meets it.

The summary is only tested, with its counts and its lines on a `where` that no record meets. So is the
order of the warnings, and that none is written twice.

### The reasons are true
These are proved:
- In each merge, the two records were still apart, and matched on the key that it names, given only
  the merges before it. Together those merges account for every record that was joined.
- The merge that a reason cites as "joined by" is an earlier one, and is the one that joined those
  two records.

The text of the reasons and of a stop is only tested: that it shows the right ids and values, that each
merge is printed where it belongs, and that odd text there can't be misread or act on a terminal.

### The exports are left alone, and the output is whole
These are proved:
- It saves only to `--out`, and only after checking that this is outside both exports. It never asks
  the system to replace a folder that has something in it.
- If a merge ends with exit code 0, every file was saved.

These are only tested:
- The output's values are turned into the right text, including whether a blank is written as `""`.
- The checks on `--out`, and on one folder given twice, see through links and `..` (test/run.sh).
- The output is whole or absent after a crash, a power cut or a second run at the same time.

The limits in package.stet are also enforced as it runs: it can write nowhere but to `--out`, and to a
hidden folder beside it while it saves.

### The run finishes in good time
This is only tested. test/large.py tries deep chains of merges and of clashing newest values, long cycles
and huge groups. test/cost.py checks that the time follows the bytes that it reads and writes, even with
thousands of marks, tables or columns.

### How the whole program is tested
One test generates schemas, exports and marks, with awkward text, spelled nulls, columns to keep blank,
keys with options, `newest` and the columns in any order. It compares every file that comes out, the
summary, and the text of each stop, with a slow model's. Another does that for crowded tables, in which
newest values often clash, and a third for tables whose references are full of cycles.

## Finding your way in the code
src/main.stet reads and writes all the files, and calls the other modules in this order:

| The step | Where it is in src/ |
|-|-|
| It loads the schema, the exports and the marks. | schema.stet, sheets.stet, exports.stet and marking.stet |
| It finds the duplicates, and numbers the records. | merging.stet, which calls matching.stet and numbering.stet |
| It chooses each merged record's values. | combining.stet, and then newest.stet and clashes.stet |
| It finds what to report. | losses.stet, fills.stet, warnings.stet and coverage.stet |
| It puts the results into text. | output.stet, reasons.stet and summary.stet |

A module's own tests are beside it. Those that run the whole program are in src/main.tests and
src/end_to_end/, and the scripts in test/ run the built program. To check everything, run
`stet prove --thorough` and then `stet test --thorough --scripts`. NOTES.md has the rules that must always
hold, and the finer points that this page leaves out.
