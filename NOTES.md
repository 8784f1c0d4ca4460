# Notes

## Open questions
None.

## Rules that must always hold
1. Unpacking a free vector and then packing returns the same free vector, unless the unpack is refused.
2. Tied entries have one value and one free position, even when they're tied through a chain. Entries that aren't tied never share a position.
3. Freezing any of the tied entries freezes them all. A solver never sees a frozen entry, and nothing written to a vector changes one.
4. Tying entries that are frozen at different values is refused, with both names.
5. Every offset has one name, and that name leads back to it.
6. When the declaration changes, a value stays with its name unless a rename moves or replaces it, and none is lost without the caller being told.
7. A call that's refused changes nothing.
8. No vector ever holds a value outside its entry's bounds, however the value got there.
9. The solver's lists are exact: NaN aside, a free vector of the right size unpacks just when each value is within its listed ends.
10. Bounds never change a value that's unpacked, set, frozen or carried without the caller being told.
11. A renamed value arrives just as it would have if its entry had always had the new name.
12. The order in which renames are listed never changes the resulting vector.
13. The time that a carry takes goes by the earlier vector and the renames, and not by the size of the vector that it goes into.
14. What a loss or a refusal says of a name is true.

## Other rules
- A part's name can't be empty, have `.`, `[` or `]` in it, or be used twice in one group. Names are compared exactly, but an index may have leading zeros, and spaces around it.
- A bad name's refusal quotes just the name. The other refusals of a declaration give its path.
- Groups can nest 100 deep on every target. Deeper ones aren't refused, but end the program if the stack runs out.
- 0 and -0 are different values, so entries frozen at them can't be tied. Any NaN is the same value as any other.
- An axis may have size 0, and a group may be empty. A group of more than 2^32 entries is refused, even in an array of size 0.
- An array or a group isn't an entry, even if it holds just one. So a scalar's value isn't carried into a series that takes its name.
- Free positions are in the order of their first entries, whatever order the ties were made in.
- An entry that's frozen, even through a tie, has to be thawed before it's frozen at another value. Repeating a tie or a freeze is allowed, and so is tying an entry to itself.
- A tie can't be undone, except by making the declaration again.
- Groups have the same shape only if their parts have the same names and shapes, in the same order.
- A refused `tie_parts` names the first pair that would clash, counting the ties that the pairs before it would have made. If only those ties would give an entry of that pair the frozen value or the bounds that clash, it names the entry that they would come from instead, so both names may be in one part.
- Bounds include their ends, which may be equal or infinite, and are compared as numbers, so -0 is within 0 to 1. An end can't be NaN, and the lower can't be above the upper, even for a part with no entries. Equal ends don't freeze an entry.
- An entry without bounds runs from minus infinity to infinity, and only such an entry may be NaN. Bounds that are declared with those ends are no bounds.
- Bounding again narrows an entry to the overlap, and tied entries share the overlap of all their bounds, whatever order things were declared in. If one end is given as both 0 and -0, a lower end is 0 and an upper end is -0.
- Unbounding removes the bounds of all that's tied to an entry too. Thawing leaves bounds in place.
- A bound, tie or freeze is refused if it would leave an empty overlap, or a frozen value outside its bounds. The refusal names the entry, or both for a tie, and gives the values or bounds that clash.
- In a new vector, a free entry starts at the fill, or at the nearest end if the fill is outside. For a bounded entry, a fill of NaN counts as 0.
- Unpacking, setting or freezing a value outside its bounds is refused, with the first such entry's name, the value and the bounds.
- If one entry or pair is at fault in several ways, a frozen value that would change is reported first, then bounds that don't overlap, then a value outside its bounds, and then tied entries that would differ.
- Moving a free vector within bounds leaves NaNs as they are, so the result may still be refused by `unpack`.
- A free position is at an end if its value equals a finite one, as a number.
- A carry moves only values, and no ties, freezes or bounds.
- A rename gives the name of an entry or a part in the earlier vector, and its name in the new one. The two are matched as two parts of one name are, and an entry with no counterpart counts as removed, even if its old name is still declared. Entries that no rename covers go by name.
- Renames all apply at once, so two names can be swapped, and renaming a to b and b to c doesn't take a to c.
- If a rename leads to an entry that another earlier value also goes to, the renamed value takes the entry, even if it can't arrive, since the name now means something else. The other is a loss, unless the entry ends up with its value anyway.
- A carry is refused if either name of a rename finds nothing, with that name and the vector that lacks it, which is the earlier one if both do. It's also refused if two renames cover the same earlier entry, with that entry's name, even if they agree. A part with no entries is still found. If several renames are at fault, the first of them in the list is reported, and before any loss.
- In a carry, a new entry keeps the value that it has, unless it's tied to one that's carried. In a lossy carry, a frozen value wins, and newly tied entries take the value that came first in the earlier vector.
- An earlier value outside a free entry's bounds is a loss. If it's the first for its position, a lossy carry moves it to the nearest end, or if it's NaN, leaves the position as it was. A frozen entry's cause is always frozen, and out of bounds comes before replaced and tied.
- If a rename covers a removed entry, its loss says that the new vector has no entry with its new name, which is spelled without spaces or leading zeros in its indexes. If none does, it says that it's no longer one entry if its name now finds an array, a row or a group, even an empty one, and otherwise that it's no longer declared.
- Losses go by their earlier names and are listed in the order of the earlier vector, and a refused carry names the first.
