# Notes

## Open questions
- **Are 0 and -0 different values?** Here they are, so entries frozen at 0 and at -0 can't be tied. Tying them would flip the sign of a frozen value, which `1 / x` and `atan2` can see. Any NaN counts as the same value as any other.
- **Do ties and freezes carry over to a changed declaration?** Here they belong to the declaration, and only values are carried. To keep them, go on editing the same declaration, or make both with one function.
- **Should there be a limit on how deep groups nest?** Here there's none, since the spec gives none, so a declaration that's too deep for the stack panics. With a limit it would be refused, which matters if declarations come from untrusted input.
- **Should a bad name's refusal say which group it's in?** Here it quotes just the name, since in a full path an empty name or a stray dot can't be seen. The other refusals of a declaration give the path. Giving both would add a field to `Problem.bad_name`.

## Rules that must always hold
1. Unpacking a free vector and then packing returns the same free vector.
2. Tied entries have one value and one free position, even when they're tied through a chain. Entries that aren't tied never share a position.
3. Freezing any of the tied entries freezes them all. A solver never sees a frozen entry, and nothing written to a vector changes one.
4. Tying entries that are frozen at different values is refused, with both names.
5. Every offset has one name, and that name leads back to it.
6. When the declaration changes, a value stays with its name, and none is lost without the caller being told.
7. A call that's refused changes nothing.

## Other rules
- A part's name can't be empty, have `.`, `[` or `]` in it, or be used twice in one group. Names are compared exactly, but an index may have leading zeros, and spaces around it.
- An axis may have size 0, and a group may be empty. A group of more than 2^32 entries is refused, even in an array of size 0.
- An array or a group isn't an entry, even if it holds just one. So a scalar's value isn't carried into a series that takes its name.
- Free positions are in the order of their first entries, whatever order the ties were made in.
- An entry that's frozen, even through a tie, has to be thawed before it's frozen at another value. Repeating a tie or a freeze is allowed, and so is tying an entry to itself.
- A tie can't be undone, except by making the declaration again.
- Groups have the same shape only if their parts have the same names and shapes, in the same order.
- A refused `tie_parts` names the first pair that would clash, counting the ties that the pairs before it would have made. If only those ties would freeze an entry of that pair, it names the frozen entry that the value would come from instead, so both names may be in one part.
- A renamed part counts as one removed and one added. Its values can be moved with `get_part` and `set_part`.
- In a carry, a new entry keeps the value that it has, unless it's tied to one that's carried. In a lossy carry, a frozen value wins, and newly tied entries take the value that came first in the earlier vector.
- Losses are listed in the order of the earlier vector, and a refused carry names the first.
