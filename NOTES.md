# Notes

## Open questions
None.

## Rules that must always hold
1. A cut is called clean exactly when no relation crosses it.
2. The smallest pieces join back into the original list, and none contains a clean cut.
3. A carry list holds every key that crosses its cut, once, and no others.
4. A widened selection has all that was selected, stands alone, and stops at the first clean cuts.
5. No cut within reach of the wanted position carries fewer keys than the one that's chosen.
6. A file made by `with_needs`, from Cuts' lists or by a plan has everything that its items need,
   and has the same relations when it's read afresh.
7. No file of a plan is over the limit. Each holds its own items, the header's and all that they
   need, and nothing else. Each of those counts once toward its size.
8. Every item is owned by exactly one file, and a once-only item appears in no other.
9. No plan with the same header has fewer files than the one given. Of those with as few, it has the
   first cut that carries the fewest keys, and of equals the latest, then the second likewise, and
   so on. The header adds no keys to any cut.
10. A plan is refused only when none exists. The refusal names the earliest place that doesn't fit
    with the header, its reason is true of the list, and its message says the same. A once-only
    header allows only one file, so then the place is the earliest that doesn't fit in that file,
    after the places before it.
11. A call panics if a position, a mark or a header's item is outside the list, or if the sizes
    don't match the list in number. Otherwise it answers, though a plan's answer may be a refusal.
12. An importer can be released whether it says `must not panic`, `must only panic explicitly` or
    neither, if its positions are provably in its list.
13. Keys that aren't in its answer don't slow `with_needs` or `cut_at`, even in items that are.
14. A million lines take a few seconds. That holds for plans of short transactions, going into ten
    files or a hundred thousand, and for one transaction, fitting or not, marked or not. A header of
    a few lines doesn't noticeably slow those. It also holds for a refusal if the header is
    once-only, or if the lines are running totals that take turns, or long transactions and their
    uses. README.md gives the exceptions.

## Other rules
- An item with no keys is related to nothing, so it's a piece unless a relation passes over it.
- `widen` also takes in a relation that passes over the selection without touching it.
- A transaction whose start is lost joins the next one that reuses its id, and no later one.
- A cut's damage is the number of keys that it carries, and not the number of items that it repeats.
  In a plan, that includes the keys of a once-only group that's moved across the cut.
- Marks may come in any order, and marking an item twice is the same as marking it once.
- A refusal goes by places, so it doesn't count an item as part of a place that it was moved from. A
  header that's over the limit by itself is refused at place 0, even if that leaves the place empty.
