# Reviews

## 2027-01-07, at 9b2cdad: no bug found

### What I tried, on the built program
- The 24 given cases, and 12,000 random inputs against a model that I wrote in Python, with references,
  nulls, every key option and `newest`. In 701 of them newest values clashed. The tables, lost.csv and
  filled.csv all matched, and ids.csv and reasons.txt were the same without `newest`.
- Odd CSV (byte-order marks, stray CRs and quotes, ragged rows, other encodings, a repeated header), odd
  table names, malformed schemas, and paths through links, `..` and pipes.
- Three runs at once, a kill at nine moments, a write that fails, an export replaced during a run, one
  export inside the other, and the output fed back in. The output was always whole or absent.
- A million records that all clash, that form one group, or that refer to one record; 1,500 columns;
  200,000 marks; and cells of 300 MB. None took more than about 3 seconds.

### For the owner to decide
Each of these follows the written rules, but could hurt a user. I saw each one, with exit code 0. The
worst come first. In the examples, `newest` goes by `at`.

1. **A deleted record's values can replace a live one's.** The keys are `staff`, and `email` where
   `deleted` is null, and `newest` lists `email`. Live `S2,bob@x` at 1 and deleted `S2,gone-8@x` at 2
   become a live user with `gone-8@x`. A blank email is filled in the same way, though README.md says
   under "Keys with options" that a deleted user's email can't fill a live user's blank. Deleting a record
   usually makes it the newest. Should `newest` pass over a record that the key's `where` leaves out?
2. **A null that's spelled as text can replace a real value.** With no `"null"` in the schema and `phone`
   listed, `111` at 1 and `NULL` at 2 become `NULL`. Should that be refused, as it is in `by`?
3. **A second spelling of null is text everywhere.** With `"null": "\\N"`, two users whose email is `NULL`
   are merged, and a record whose `at` is `NULL` is newer than one of `2026-06-01`. Should the other
   common spelling still be refused in a key, a `where` and a `by`?
4. **`newest` can make a cycle that neither export has, even with `keep_blank`.** In the first export Y
   reports to X, and in the second X reports to Y. If the manager is listed, and Y is newer in the first
   and X in the second, each ends up reporting to the other. The summary says only "Replaced 1 value".
   README.md warns of cycles only for filled blanks.
5. **Nothing says when a listed column didn't get the newest value** (both open questions in NOTES.md).
   Its line in lost.csv looks like any stale value's. Should the summary count these?
   - In a clash. With `email` unique where `status` is `active` or `banned`, a user who was `left` and is
     now `banned` stays `left` if an active user has her old email.
   - At a blank that's kept. With `parent_id` listed and in `blanks_match`, a top folder that has since
     been moved stays at the top.
6. **A record can give way to a value that nobody ends up with.** The keys are email, team+nick and
   site+nick, and `nick` is listed. The first export has `Ops,N,ann`, `Ops,S,bob` and `Law,N,z`. Ann and Bob
   both have the newer nick `z`, in other teams and sites. Bob gives way to Ann, and Ann to the third
   user, so both keep their old nicks, though `Ops,S,z` would break no key. NOTES.md allows this, since
   clashes are settled at once, but README.md's "it would break a key" wouldn't lead one to expect it.
7. **One format isn't always sortable.** `09:30:00Z` counts as newer than `09:30:00.5Z`, and some tools
   leave out a fraction that's zero. Should a `by` column whose values differ in length get a warning?
8. **A blank in the newest record never clears a value.** With both address lines listed, `Old,Flat4`
   and the newer `New,` become `New,Flat4`. A user who was deleted and has been restored stays deleted.
9. **Quotes that set a text apart from a null are dropped.** The surname `"NULL"` is written as a bare
   `NULL`, whatever the schema's `"null"` is, so a database that reads that as a null loses it. No report
   lists it.
10. **Two kinds of loss in the input go unnoticed.** A file that's cut inside its last cell is accepted,
    so a date cut to `2026-0` lost to an older record. In a table of one column, a null that's written as
    an empty line is dropped, and isn't counted.
