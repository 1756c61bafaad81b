# Notes

## Open questions
SPEC.md leaves these open. Each has the answer that the package gives today.
- **What do "introduces", "uses" and "shares" relate?** The items that introduce or share a key
  *provide* it. Every item that mentions a key needs all of its providers, and two items are related
  if either needs the other. So two items that only use a key aren't related to each other.
- **What if a key is introduced twice?** It starts afresh, as a reused transaction id or a reassigned
  variable does. Mentions on the two sides of the second introduction aren't related.
- **What if a key is mentioned before it's introduced?** That's a forward reference to its first
  introduction. It never separates items, but it can hide that a log's start is lost. If a log
  begins partway through transaction 7 and a later one reuses that id, the two are joined. If it
  uses x and only redefines it later, even by `x = x + 1`, `missing_keys` doesn't list x. The
  alternative is to give early mentions a meaning of their own, and have no forward references.
- **What makes a cut damaging?** The number of keys that it carries, and not the number of items
  that it repeats. So a cut through one transaction of 1,000 lines, which repeats them all, is
  chosen over one that carries two names and repeats a single line.
- **When does a selection stand alone?** It can mean "between two clean cuts" or "with all that it
  needs", so there's a call for each. The first also takes in a relation that passes over the
  selection without touching it, so a key that relates the first line to the last widens any
  selection that isn't empty to the whole list.

## Rules that must always hold
1. A cut is called clean exactly when no relation crosses it.
2. The smallest pieces join back into the original list, and none contains a clean cut.
3. A carry list holds every key that crosses its cut, once, and no others.
4. A widened selection has all that was selected, stands alone, and stops at the first clean cuts.
5. No cut within reach of the wanted position carries fewer keys than the one that's chosen.
6. With the items to repeat, each side of a cut has everything that its items need.
7. A file made by `with_needs`, or from Cuts' lists, has the same relations when it's read afresh.
8. A call answers unless a position is outside the list, and then it panics.
9. Keys that aren't in its answer don't slow `with_needs` or `cut_at`, even in items that are.

## Other rules
- Items with no keys are related to nothing, so each is a piece unless a relation passes over it.
- Naming a key twice in one of an item's lists is the same as naming it once.
- A carry list is in the order in which its keys were first mentioned. A key that's introduced
  again counts as a new one. Within an item, uses come first, then introductions, then shares.
- `missing_keys` is in the order of the keys' first uses.
