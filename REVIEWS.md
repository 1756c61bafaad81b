# Reviews

## 2027-01-09, at b9b4ce9
No wrong cut, plan or refusal was found. The two bugs are in a refusal's time and its message.

Items are numbered from 0 and have size 1 unless it's said otherwise. "x = x + 1" is an item that
uses and introduces x.

### What was tried
All of it was from programs that import the package with `stet add`.
- 20,000 random lists of up to 30 items, against a separate brute-force model: every gap's Cut and
  best gap, the pieces, the missing keys and the plan. They had marks, headers, many ties, and sizes
  from 0 to near 2^56. All agreed, including 3,192 plans of several files and 10,868 refusals.
- A million items as blanks, busy logs, nested and scattered transactions, forward chains and a
  star, some with marks and some with a header. Each was planned in under 2 s. A header of three
  lines didn't noticeably slow the busy logs.
- Fourteen types of key, Int keys that differ only in their high bits, README.md's examples, and an
  importer's `stet release`. All passed.

### Bugs
1. **With a once-only header, a refusal can take minutes.**
   - Input: a blank, and then "x = x + 1" and "y = y + 1" in turn, 150,000 times each. Call
     `plan_split(limit: 180_000, sizes, once_only: [0], header: [0])`.
   - Right answer: TooLarge at place 180,000, in well under a second. README.md says "At worst, a
     refusal takes as long as planning the places before it would have", and the first 180,000
     items are planned in 35 ms with the same arguments.
   - What it did: gave that refusal after 258 s, on a busy machine. On a quiet one, 20,000, 40,000
     and 80,000 lines, with a limit of 60% of them, took 0.75, 3.2 and 12 s.
2. **With a header, a refusal's message says something false.** Its `place` and `items` are right.
   - Input: the ticket's case 6, three blanks of sizes 1, 1 and 9, with header [2] and limit 8.
   - Right answer: a message that counts the header, as the ticket's rule does. Place 0 has size 1
     and needs nothing, so someone who reads the log is sent to the wrong line.
   - What it did: "the items of place 0, with all that they need, are over the limit".
   - Likewise, five blanks with item 0 marked, header [0] and limit 3 give those words for place 3.
     That place fits even with the header. The real reason is that the header is once-only.

### For the owner to decide
README.md or NOTES.md names or allows each of these, but they could hurt a user.
1. **A once-only header refuses any list that needs a second file** (the open question in NOTES.md).
   It's easy to reach, since a header's line only has to be inside a marked transaction. Three lines
   that share t and then three blanks, with item 0 marked, header [1] and limit 4, are refused at
   place 4. A caller can't tell this from a place that's too large, by type or by message.
2. **An ordinary refusal can take many minutes too.** A million lines of "x = x + 1" and
   "y = y + 1" in turn, with limit 200,000 and no marks or header, should be refused at place
   400,000. It was stopped after 450 s with no answer. With just x, the refusal takes 0.12 s. This
   is within README.md's "at worst", since a plan of the earlier places would be huge.
3. **README.md warns of huge plans only for unmarked transactions,** but such running totals give
   them too. 20,000 of those lines, with limit 10,000, make 10,001 files that hold 75 million items.
   Marking them, as the warning advises, gives two files here, but a refusal if a total is longer.
4. **Repeated definitions that use many others slow a plan,** though README.md gives its time by
   the list and the files' items alone. Take 300 definitions, a million uses of the last, and limit
   310. If each definition uses the one before, the plan takes 2.2 s. If each uses all those before,
   the same files take 26 s.

## 2027-01-09, second review, at 291378a
No new bug was found. The code is as it was in the review above, so all that it lists is still open.

### What was tried
All of it was from programs that import the package, and looks where the first review did not.
- 600 logs of up to 1,025 items, called from Python and compared with a new model: plans, refusals,
  cuts, pieces, `widen`, `with_needs`, `best_gap` and missing keys. They had lost starts, reused
  ids, odd text as keys, the same log twice, and one log inside another. All agreed.
- Scaling the sizes and the limit by 2^42, or reordering the marks and the header, changed no cut.
  Each of the 3,806 files fitted in one when it was planned again, and four threads that planned on
  one Ties agreed.
- A `keys_of` that keeps state, prints, fails or draws random numbers, and a Builder that's added to
  after `finish`. The answers were right, and the importer's `stet release` passed.
- Speed: long keys that differ only at their start, middle or end, sizes of 0, a million files, and
  a million calls each of `carried`, `cut_at`, `best_cut`, `widen` and `with_needs` (about 3 s at
  most). Ten million items were planned in under 10 s, with at most 3.4 GB.

### For the owner to decide
None of these breaks a written rule, but they could hurt a user.
1. **Replaying a plan's files in order can bring back an old definition.** Each file stands alone,
   as promised. But README.md talks of replaying, and doesn't warn of this.
   - Introduces x; introduces t and uses x; introduces x; uses x; shares t. With item 1 marked and
     limit 3, the files hold [0, 2, 3] and [0, 1, 4]. The log ends with the new x, but the files end
     with the old.
   - Likewise when a header's line is replaced, as column names may be. Take seven items, of which 0
     and 3 introduce c and the rest are blank. With header [0] and limit 3, the last file holds
     [0, 5, 6], so it has only the old names. Having the rows use c would bring in the new ones.
2. **An importer that says `must not panic` can't be released,** though README.md says that calls
   are proved not to panic.
   - With that line, `Ties.of(log, keys => keys).pieces()` on a list of `Keys<Text>` is rejected by
     `stet release`: "`of` may panic". So are `finish`, `is_clean`, `best_cut` and `plan_split`.
   - With `must only panic explicitly`, it rejects `Ties.of(log, keys_of).is_clean(log.size)`, and
     `log[at]` for an item of a File. A test by hand, with a `panic`, gets such a call released.
   - With no `must` line, `claim never panics` is proved of a function that plans and indexes the
     log. The cause may be in the toolchain, but a toy package's claim about its size did reach its
     importer's `must` line. README.md mentions the guards, but not that they can stop a release.
3. **One unmarked transaction is enough for a slow refusal** (see the second item for the owner
   above). Take 150,000 lines that share t and then 150,000 that use it, the last of size 2, with
   limit 150,001. The right refusal, at place 299,999, took 172 s. With item 0 marked, it takes
   0.1 s. README.md's "at worst" allows this, but it's close to the "one transaction, fitting or
   not" that NOTES.md's rule 14 says takes seconds.
4. **In a Python library that passes the refusal on, `except TooLarge` doesn't catch it.** Stet's
   bindings use that name for running out of memory, so the refusal becomes `TooLarge_`.
