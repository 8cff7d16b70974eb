# Reviews

## 2027-01-07, at 9b2cdad: no bug found

### What I tried, on the built program
- The 24 given cases, and 12,000 random inputs against a model that I wrote in Python, with references,
  nulls, every key option and `newest`. In 701 of them newest values clashed. The tables, lost.csv and
  filled.csv all matched, and ids.csv and reasons.txt were the same without `newest`.
- Odd CSV (byte-order marks, stray CRs and quotes, ragged rows, other encodings, a repeated header), odd
  table names, malformed schemas, and paths through links, `..` and pipes.
- Three runs at once, a kill at nine moments, a write that fails, an export replaced during a run, one
  export inside the other, and the output fed back in. The output was always whole or absent.
- A million records that all clash, that form one group, or that refer to one record; 1,500 columns;
  200,000 marks; and cells of 300 MB. None took more than about 3 seconds.

### For the owner to decide
Each of these follows the written rules, but could hurt a user. I saw each one, with exit code 0. The
worst come first. In the examples, `newest` goes by `at`.

1. **A deleted record's values can replace a live one's.** The keys are `staff`, and `email` where
   `deleted` is null, and `newest` lists `email`. Live `S2,bob@x` at 1 and deleted `S2,gone-8@x` at 2
   become a live user with `gone-8@x`. A blank email is filled in the same way, though README.md says
   under "Keys with options" that a deleted user's email can't fill a live user's blank. Deleting a record
   usually makes it the newest. Should `newest` pass over a record that the key's `where` leaves out?
2. **A null that's spelled as text can replace a real value.** With no `"null"` in the schema and `phone`
   listed, `111` at 1 and `NULL` at 2 become `NULL`. Should that be refused, as it is in `by`?
3. **A second spelling of null is text everywhere.** With `"null": "\\N"`, two users whose email is `NULL`
   are merged, and a record whose `at` is `NULL` is newer than one of `2026-06-01`. Should the other
   common spelling still be refused in a key, a `where` and a `by`?
4. **`newest` can make a cycle that neither export has, even with `keep_blank`.** In the first export Y
   reports to X, and in the second X reports to Y. If the manager is listed, and Y is newer in the first
   and X in the second, each ends up reporting to the other. The summary says only "Replaced 1 value".
   README.md warns of cycles only for filled blanks.
5. **Nothing says when a listed column didn't get the newest value** (both open questions in NOTES.md).
   Its line in lost.csv looks like any stale value's. Should the summary count these?
   - In a clash. With `email` unique where `status` is `active` or `banned`, a user who was `left` and is
     now `banned` stays `left` if an active user has her old email.
   - At a blank that's kept. With `parent_id` listed and in `blanks_match`, a top folder that has since
     been moved stays at the top.
6. **A record can give way to a value that nobody ends up with.** The keys are email, team+nick and
   site+nick, and `nick` is listed. The first export has `Ops,N,ann`, `Ops,S,bob` and `Law,N,z`. Ann and Bob
   both have the newer nick `z`, in other teams and sites. Bob gives way to Ann, and Ann to the third
   user, so both keep their old nicks, though `Ops,S,z` would break no key. NOTES.md allows this, since
   clashes are settled at once, but README.md's "it would break a key" wouldn't lead one to expect it.
7. **One format isn't always sortable.** `09:30:00Z` counts as newer than `09:30:00.5Z`, and some tools
   leave out a fraction that's zero. Should a `by` column whose values differ in length get a warning?
8. **A blank in the newest record never clears a value.** With both address lines listed, `Old,Flat4`
   and the newer `New,` become `New,Flat4`. A user who was deleted and has been restored stays deleted.
9. **Quotes that set a text apart from a null are dropped.** The surname `"NULL"` is written as a bare
   `NULL`, whatever the schema's `"null"` is, so a database that reads that as a null loses it. No report
   lists it.
10. **Two kinds of loss in the input go unnoticed.** A file that's cut inside its last cell is accepted,
    so a date cut to `2026-0` lost to an older record. In a table of one column, a null that's written as
    an empty line is dropped, and isn't counted.

## 2027-01-07, at 84d9be7: no bug found

This is the same code, tried where the review above didn't look.

### What I tried, on the built program
- The reasons and the stops, on 20,000 random inputs with marks, tables with no id and every option. A
  checker of my own read the text back and replayed it against the exports: 95,740 merges and 9,250 stops.
  Each id, value, line number and "joined by" was right. Each stop's chain joined its pairs, and none of
  those under 25 merges had one to spare.
- Those outputs, loaded into SQLite under matching unique indexes and foreign keys, with every blank as a
  null. None broke one.
- Every Unicode character in an `ignore_case` key, against Perl's Unicode 14 folding. None was altered
  or missed. The only differences among its characters were three pairs that later Unicode also folds.
- Malformed and reordered marks, repeated names in the schema, odd command lines and folder names, file
  modes, closed standard streams, Ctrl-C during a save, and a stop of 128 MB to a reader that waited 75 s.
- A table of 4.4 GB, which came out the same byte for byte (10 s, and 12.6 GB of memory). A group that
  grows by one record in each of 500,000 rounds, a large join table, and keys with long shared prefixes
  each took under 5 s.

### For the owner to decide
These are in addition to the ten above. Each follows the written rules, but could hurt a user. I saw each
one, with exit code 0 unless it was interrupted. The worst come first.

11. **A mark can stop protecting its records without a word.** The first export has `1,x` and `2,y`, the
    second `1,z` and `2,x`, and the mark is `first:1,second:2`. The run stops. Swap the exports so that
    the other's values win, and the mark names two other records, so both `x` are merged. A mark such as
    `first:line 2` moves in the same way if a new export has a row above it. Extra columns are ignored
    too, so a third record under `other2` isn't kept apart. Should README.md warn of these?
12. **A reference that isn't declared can merge unrelated records.** Ann and Bob are each user 1 of their
    export, and each has a project "Home". With the key `user_id,name` and `user_id` left out of
    `references`, the two become Ann's, and lost.csv is empty. README.md says only that such a column is
    copied. One that refers to different tables by a type column can't be declared at all. Should a key's
    column that ends in `_id` and isn't a reference get a warning?
13. **A `where` that no record meets turns its key off.** With `"active": "true"` and exports that spell
    it `t`, both `ann@x` come out, and nothing says that the key covered no record. It's the same if just
    one export spells it another way. Should that get a warning?
14. **A merge alone can make a record its own manager, and `keep_blank` doesn't prevent it.** The columns
    are `id,email,badge,boss`, with keys on email and on badge. The first export has `1,ann@x,,2` and
    `2,,7,`, and the second `1,ann@x,7,`. Out comes `1,ann@x,7,1`, and no report mentions `boss`.
    README.md warns of cycles only for filled blanks. Should new cycles be listed?
15. **A key that has `""` may not load.** Two pages `en,""` under the key `language,slug` both come out,
    each with its `""`. A database that reads that as an empty text then finds a duplicate, as SQLite
    does. `blanks_match` joins them, but it also joins `""` to a null, which `NULLS NOT DISTINCT` keeps
    apart, though README.md gives it for that index. Should a key be able to count `""` as a value?
16. **A fill can pair values that don't belong together.** An amount and currency of `100,` and `5,JPY`
    become `100,JPY`. Both reports have their line, but only keys are guarded against being pieced
    together. Should README.md advise `keep_blank` for such columns?
17. **Other likely nulls aren't refused.** With no `"null"` in the schema, users whose email is `null`,
    or `None`, become one. Outside a key, the first export's phone `NULL` wins over the second's `555`.
18. **Data in files with other endings is passed over in silence,** such as `users.csv.1` or
    `audit.csv.gz`, though an unlisted `audit.csv` is refused. Should a name that has `.csv.` be too?
19. **Private exports give an output that anyone can read.** From folders of mode 700 and files of 600,
    a new `--out` follows the umask, so it's 755 and 644. An empty `--out` of mode 700 does keep its
    mode. After Ctrl-C, the hidden `.partial-tree-of-NAME` stays beside `--out`, and nothing says so.
20. **Two unusual shapes take gigabytes from a small input.** 20,000 records that share a key, whose
    winner has a cell of 100 KB, make 2 GB of output, since each line of lost.csv repeats that cell. And
    4,000 records (5 MB) with a key of 300 references that merge one after another took 4.3 GB of memory.
