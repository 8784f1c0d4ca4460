# Notes

## Open questions
None.

## Rules that must always hold
1. Unpacking a free vector and then packing returns the same free vector, unless the unpack is refused.
2. Tied entries have one value and one free position, even when they're tied through a chain. Entries that aren't tied never share a position.
3. Freezing any of the tied entries freezes them all. A solver never sees a frozen entry, and nothing written to a vector changes one.
4. Tying entries that are frozen at different values is refused, with both names.
5. Every offset has one name, and that name leads back to it.
6. When the declaration changes, a value stays with its name unless a rename moves or replaces it. No value is lost in a carry, or changed by bounds when it's unpacked, set, frozen or carried, without the caller being told.
7. A call that's refused changes nothing.
8. No vector ever holds a value outside its entry's bounds, however the value got there.
9. The solver's lists are exact: NaN aside, a free vector of the right size unpacks just when each value is within its listed ends.
10. A renamed value arrives just as it would have if its entry had always had the new name.
11. The order in which renames are listed never changes the resulting vector.
12. The time that a carry takes goes by the earlier vector and the renames, and not by the size of the vector that it goes into.
13. What a loss or a refusal says of a name is true.

## Other rules
These are the ones that neither SPEC.md nor README.md gives.

### Parts and values
- An axis may have size 0, and a group may be empty. A group of more than 2^32 entries is refused, even in an array of size 0.
- An array or a group isn't an entry, even if it holds just one. So a scalar's value isn't carried into a series that takes its name.
- Free positions are in the order of their first entries, whatever order the ties were made in.
- 0 and -0 are different values, so entries frozen at them can't be tied. Any NaN is the same value as any other.

### Ties, freezes and bounds
- An entry that's frozen, even through a tie, has to be thawed before it's frozen at another value. Repeating a tie or a freeze is allowed, and so is tying an entry to itself.
- A tie can't be undone, except by making the declaration again.
- Groups have the same shape only if their parts have the same names and shapes, in the same order.
- A value is compared with an end as a number, so -0 is within 0 to 1, and is at its lower end.
- An end can't be NaN, and the lower can't be above the upper, even for a part with no entries. Equal ends are allowed, and don't freeze an entry. Bounds from minus infinity to infinity are no bounds.
- An overlap is the same whatever order the bounds and ties were declared in. If one end is given as both 0 and -0, a lower end is 0 and an upper end is -0.

### What a refusal says
- A bad name's refusal quotes just the name. The other refusals of a declaration give its path.
- A refusal for a clash names the first entry at fault, or both for a tie, and gives the values or bounds that clash. If that entry or pair is at fault in several ways, a frozen value that would change is reported first, then bounds that don't overlap, then a value outside its bounds, and then tied entries that would differ.
- A refused `tie_parts` names the first pair that would clash, counting the ties that the pairs before it would have made. If only those ties would give an entry of that pair the frozen value or the bounds that clash, it names the entry that they would come from instead, so both names may be in one part.
- If several renames are at fault, the first of them in the list is reported, and before any loss. The refusal gives the name that finds nothing, or the entry that two renames cover, even if they agree. A part with no entries is still found.

### Carries
- Of several values for one position, only the one that it takes is moved to an end. A renamed value takes its entry from the others even if it can't arrive, since the name now means something else.
- If a loss has several causes, frozen comes first, and out of bounds comes before replaced and tied.
- A loss spells a missing new name without spaces or leading zeros in its indexes. It says "is no longer one entry" of a name that now finds a row too, or an array or a group that's empty.
