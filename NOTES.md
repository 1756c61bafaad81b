# Notes

## Open questions
None.

## Rules that must always hold
1. A cut is called clean exactly when no relation crosses it.
2. The smallest pieces join back into the original list, and none contains a clean cut.
3. A carry list holds every key that crosses its cut, once, and no others.
4. A widened selection has all that was selected, stands alone, and stops at the first clean cuts.
5. No cut within reach of the wanted position carries fewer keys than the one that's chosen.
6. With the items to repeat, each side of a cut has everything that its items need.
7. A file made by `with_needs`, from Cuts' lists or by a plan has the same relations when it's read
   afresh.
8. A call panics if a position, a mark or a header's item is outside the list, or if the sizes don't
   match the list in number. Otherwise it answers, though a plan's answer may be a refusal.
9. Keys that aren't in its answer don't slow `with_needs` or `cut_at`, even in items that are.
10. No file of a plan is over the limit. Each holds its own items, the header's and all that they
    need, and nothing else. Each of those counts once toward its size.
11. Every item is owned by exactly one file, and a once-only item appears in no other.
12. A plan is refused only when none exists, and then it names the earliest place that doesn't fit
    with the header. A once-only header allows only one file, so then it names the earliest that
    doesn't fit in that file, after the places before it.
13. No plan with the same header has fewer files than the one given. Of those with as few, it has
    the first cut that carries the fewest keys, and of equals the latest, then the second likewise,
    and so on. The header adds no keys to any cut.
14. A million lines are planned in a few seconds, whether they're short transactions going into ten
    files or a hundred thousand, or one transaction, fitting or not, marked or not. A header of a
    few lines doesn't noticeably slow that.
15. A refusal's reason is true of the list, and its message says the same.
16. A million lines are refused in a few seconds if the header is once-only, or if they're running
    totals that take turns, or long transactions and their uses. README.md gives the exceptions.
17. An importer can be released whether it says `must not panic`, `must only panic explicitly` or
    neither, if its positions are provably in its list.

## Other rules
- Items with no keys are related to nothing, so each is a piece unless a relation passes over it.
- Two items that only use a key aren't related to each other.
- Naming a key twice in one of an item's lists is the same as naming it once.
- A mention before a key's first introduction refers forward to it, even if the log's start is lost.
  So a transaction that's cut off there is joined to a later one that reuses its id.
- A cut's damage is the number of keys that it carries, and not the number of items that it repeats.
  In a plan, that includes the keys of a once-only group that's moved across the cut.
- `widen` also takes in a relation that passes over the selection without touching it.
- A carry list is in the order in which its keys were first mentioned. A key that's introduced
  again counts as a new one. Within an item, uses come first, then introductions, then shares.
- `missing_keys` is in the order of the keys' first uses.
- Marks may come in any order, and marking an item twice is the same as marking it once.
- A header's items may be named in any order, and naming one twice is the same as naming it once.
- A header that's over the limit by itself is refused at place 0, even if item 0 was moved from
  there to a later place.
