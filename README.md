# unite

Merges two exports of the same application into one renumbered dataset. Joining two companies may
make their projects collide, which may in turn join those projects' tags, so it follows that chain
reaction until nothing changes.

    stet build
    cd example
    ../tmp/main north south --schema schema.json --out ../tmp/merged

## What it reads
Each export is a folder with a UTF-8 file `TABLE.csv` for each table, whose first row names the
columns. The first export's values win. The schema describes the tables:

```json
{
  "tables": {
    "companies": { "unique": [["domain"], ["tax_number"]] },
    "projects": { "references": { "company_id": "companies" }, "unique": [["company_id", "name"]] },
    "tags": { "references": { "project_id": "projects" }, "unique": [["project_id", "label"]] }
  }
}
```

- `unique` lists the keys, each of which is one or more columns. Values have to match exactly, and a
  key that's partly blank matches nothing.
- `references` says which table's ids a column holds. Declare them all: any other column is copied
  as it is, old ids and all. A table may refer to itself, and tables may refer to each other.
- `id` names the id column, and is `"id"` unless you say. Write `"id": null` for a table with none,
  such as a join table.

## What it writes
`--out` has to be a new or empty folder, outside both exports. It appears whole or not at all.

| File | What's in it |
|-|-|
| `tables/TABLE.csv` | The merged records, numbered from 1, with their references renumbered too |
| `ids.csv` | The new id for each old one |
| `reasons.txt` | For each merged record, the merges that made it: their keys, and the earlier merges that made those collide |
| `lost.csv` | Each value that lost out, the one that was kept, and the record that it came from |

Values are written unaltered, so a spreadsheet may run one that starts with `=`.

## Keeping records apart
List pairs of records in a CSV file, as example/separate.csv does:

    table,one,other
    tags,first:100,second:1

If the keys would join a pair, the run writes nothing, and shows just the merges that lead there:

    $ ../tmp/main north south --schema schema.json --out ../tmp/stopped --separate separate.csv
    unite: the keys would join separate records, so nothing was written
    These are marked as separate:
      tags first:100 and second:1, joined by merge 3
    This is the chain of reasons:
      merge 1: companies first:1 and second:7 have the same
        domain: "acme.example"
      merge 2: projects first:10 and second:3 have the same
        company_id: companies first:1 and second:7, joined by merge 1
        name: "Website"
      merge 3: tags first:100 and second:1 have the same
        project_id: projects first:10 and second:3, joined by merge 2
        label: "urgent"

The exit code is then 1. It's 2 for a mistake in the command line or the input, and 3 if the output
couldn't be saved.

Everything is held in memory. Six million short records (180 MB) took 18 seconds and 2.6 GB.

## What's proved, and what's tested
These are proved of the records in memory, for every merge that finishes:
- No two merged records break a uniqueness rule.
- Two records are merged if, and only if, every way of removing the duplicates would join them.
- Every old record belongs to exactly one new one, and no two in a table get the same new id.
- The merge stops if, and only if, the keys force together a pair that's marked as separate. Nothing
  is saved unless the merge succeeded.
- Every value in a merged record comes from one of its old records, and a reference follows the
  record that it referred to.
- A value counts as lost exactly when it isn't blank and the merged record doesn't have it.

These are only tested:
- Reading the schema, the exports and the marks, and writing the files. The CSV files that come out
  are compared with a slow model's, on generated exports.
- That the first export's values win, and that blanks are filled.
- That each reason is true and rests on earlier merges, and that the chain shown for a marked pair is
  enough to join it, with no merge to spare.
- That the output is whole or absent after a crash, a power cut or a second run at the same time.
- That it finishes without a crash, in good time, on deep chains and huge groups (test/large.py).

The limits in package.stet are enforced as it runs: it can write nowhere but to `--out`.
