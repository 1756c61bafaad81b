# Reviews

## 2027-01-09, at b9b4ce9
No wrong cut, plan or refusal was found. The two bugs are in a refusal's time and its message.

Items are numbered from 0 and have size 1 unless it's said otherwise. "x = x + 1" is an item that
uses and introduces x.

### What was tried
All of it was from programs that import the package with `stet add`.
- 20,000 random lists of up to 30 items, against a separate brute-force model: every gap's Cut and
  best gap, the pieces, the missing keys and the plan. They had marks, headers, many ties, and sizes
  from 0 to near 2^56. All agreed, including 3,192 plans of several files and 10,868 refusals.
- A million items as blanks, busy logs, nested and scattered transactions, forward chains and a
  star, some with marks and some with a header. Each was planned in under 2 s. A header of three
  lines didn't noticeably slow the busy logs.
- Fourteen types of key, Int keys that differ only in their high bits, README.md's examples, and an
  importer's `stet release`. All passed.

### Bugs
1. **With a once-only header, a refusal can take minutes.**
   - Input: a blank, and then "x = x + 1" and "y = y + 1" in turn, 150,000 times each. Call
     `plan_split(limit: 180_000, sizes, once_only: [0], header: [0])`.
   - Right answer: TooLarge at place 180,000, in well under a second. README.md says "At worst, a
     refusal takes as long as planning the places before it would have", and the first 180,000
     items are planned in 35 ms with the same arguments.
   - What it did: gave that refusal after 258 s, on a busy machine. On a quiet one, 20,000, 40,000
     and 80,000 lines, with a limit of 60% of them, took 0.75, 3.2 and 12 s.
2. **With a header, a refusal's message says something false.** Its `place` and `items` are right.
   - Input: the ticket's case 6, three blanks of sizes 1, 1 and 9, with header [2] and limit 8.
   - Right answer: a message that counts the header, as the ticket's rule does. Place 0 has size 1
     and needs nothing, so someone who reads the log is sent to the wrong line.
   - What it did: "the items of place 0, with all that they need, are over the limit".
   - Likewise, five blanks with item 0 marked, header [0] and limit 3 give those words for place 3.
     That place fits even with the header. The real reason is that the header is once-only.

### For the owner to decide
README.md or NOTES.md names or allows each of these, but they could hurt a user.
1. **A once-only header refuses any list that needs a second file** (the open question in NOTES.md).
   It's easy to reach, since a header's line only has to be inside a marked transaction. Three lines
   that share t and then three blanks, with item 0 marked, header [1] and limit 4, are refused at
   place 4. A caller can't tell this from a place that's too large, by type or by message.
2. **An ordinary refusal can take many minutes too.** A million lines of "x = x + 1" and
   "y = y + 1" in turn, with limit 200,000 and no marks or header, should be refused at place
   400,000. It was stopped after 450 s with no answer. With just x, the refusal takes 0.12 s. This
   is within README.md's "at worst", since a plan of the earlier places would be huge.
3. **README.md warns of huge plans only for unmarked transactions,** but such running totals give
   them too. 20,000 of those lines, with limit 10,000, make 10,001 files that hold 75 million items.
   Marking them, as the warning advises, gives two files here, but a refusal if a total is longer.
4. **Repeated definitions that use many others slow a plan,** though README.md gives its time by
   the list and the files' items alone. Take 300 definitions, a million uses of the last, and limit
   310. If each definition uses the one before, the plan takes 2.2 s. If each uses all those before,
   the same files take 26 s.
