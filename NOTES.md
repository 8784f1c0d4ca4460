# Notes

## Open questions
- **Are 0 and -0 different values?** Here they are, so entries frozen at 0 and at -0 can't be tied. Tying them would flip the sign of a frozen value, which `1 / x` and `atan2` can see. Any NaN counts as the same value as any other.
- **Do ties and freezes carry over to a changed declaration?** Here they belong to the declaration, and only values are carried. To keep them, go on editing the same declaration, or make both with one function.

## Rules that must always hold
1. Unpacking a free vector and then packing returns the same free vector.
2. Tied entries have one value and one free position, even when they're tied through a chain. Entries that aren't tied never share a position.
3. Freezing any of the tied entries freezes them all. A solver never sees a frozen entry, and nothing written to a vector changes one.
4. Tying entries that are frozen at different values is refused, with both names.
5. Every offset has one name, and that name leads back to it.
6. When the declaration changes, a value stays with its name, and none is lost without the caller being told.
7. A call that's refused changes nothing.
