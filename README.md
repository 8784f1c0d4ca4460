# flatvec

A flat vector divided into named, nested and shaped parts, with frozen and tied entries left out of the shorter vector that a solver sees. You think in positions, rates and matrices, and the solver gets a `List<F64>`, with lists of lower and upper ends if you've declared bounds.

Add it to your program with `stet add PATH/TO/THIS/FOLDER local/flatvec`.

```stet
import local/flatvec { Declaration, Vector, group, matrix, rename, scalar, series }

fn declare(positions: Int) -> Declaration {
  var declared = Declaration.new([
    series("position", positions),
    group("rates", [scalar("birth"), scalar("death")]),
    matrix("coupling", 2, 2),
  ])
  declared.freeze("rates.death", 0.5)
  declared.tie("coupling[0,1]", "coupling[1,0]")
  declared.bound("rates", 0.0, F64.infinity())
  declared
}

fn main() {
  var vector = Vector.new(declare(2))
  vector.set_part("position", [1.0, 2.0])
  vector.set("coupling[1,0]", 3.0)

  free = vector.pack()
  Console.print("{free}")  // [1, 2, 0, 0, 3, 0]
  Console.print("{vector.lower_ends()[2]}")  // 0, for rates.birth
  vector.unpack(free.map(x => x + 10.0))  // Your solver goes here.

  Console.print("{vector.get_part("rates")}")  // [10, 0.5]
  Console.print("{vector.get_part("coupling")}")  // [10, 13, 13, 10]
  Console.print(vector.layout.name_at(3) else "?")  // rates.death
  Console.print(vector.free_name_at(3) else "?")  // coupling[0,0]

  var larger = Vector.new(declare(3))
  larger.carry_from(vector)
  Console.print("{larger.values()}")  // [11, 12, 0, 10, 0.5, 10, 13, 13, 10]

  var moved = Vector.new(Declaration.new([matrix("path", 2, 2), series("k", 2), matrix("m", 2, 2)]))
  moved.carry_with_renames(vector, [
    rename("position", "path[1]"),
    rename("rates.birth", "k[0]"),
    rename("rates.death", "k[1]"),
    rename("coupling", "m"),
  ])
  Console.print("{moved.values()}")  // [0, 0, 11, 12, 10, 0.5, 10, 13, 13, 10]
}
```

demo/main.stet fits a model with a small solver, grows it and fits it again, and then fits it within tighter bounds.

## Parts and names

| Part | Its entries |
|-|-|
| `scalar("k")` | `k` |
| `series("x", 3)` | `x[0]`, `x[1]`, `x[2]` |
| `matrix("m", 2, 2)` | `m[0,0]`, `m[0,1]`, `m[1,0]`, `m[1,1]` |
| `array("t", [2, 3, 4])` | `t[0,0,0]` to `t[1,2,3]` |
| `group("rates", [scalar("k")])` | `rates.k` |
| `groups("peaks", [2], [scalar("width")])` | `peaks[0].width`, `peaks[1].width` |

Entries are laid out in that order, with no gaps. An entry's *offset* is its place in the whole vector, and its *position* is its place in the free vector. A call that takes a part also takes a row (`m[1]`), one of an array's groups (`peaks[0]`) or a single entry.

## Calls

A call that's refused fails with a `Problem`, which prints as a sentence, and changes nothing.

| On a `Declaration` | What it does |
|-|-|
| `Declaration.new(parts)` | Assigns the offsets. |
| `tie(a, b)`, `tie_parts(a, b)` | Ties two entries, or two parts of one shape entry by entry. |
| `freeze(name, value)`, `freeze_part(name, values)` | Freezes entries, and all that's tied to them. |
| `thaw(name)` | Frees an entry or a part, and all that's tied to it. Bounds stay. |
| `bound(name, lower, upper)` | Keeps an entry, or each entry of a part, between two ends, which are included and may be infinite. Bounding again narrows to the overlap, and tied entries share theirs. |
| `unbound(name)` | Removes the bounds of an entry or a part, and of all that's tied to it. |

A bound, tie or freeze is refused if it would leave an empty overlap, or a frozen value outside its bounds. An entry without bounds runs from minus infinity to infinity, and only such an entry may be NaN.

| On a `Vector` | What it does |
|-|-|
| `Vector.new(declared, fill = 0.0)` | Starts the free entries at `fill`, or at the nearest end if that's outside. A bounded entry takes a fill of NaN as 0. Later changes to the declaration need a new Vector. |
| `pack()`, `unpack(free)`, `free_size()` | Gives and takes the solver's vector. A value outside its bounds is refused. |
| `lower_ends()`, `upper_ends()` | Gives the solver's limits, with a number for each free position. |
| `clamped(free)` | For a solver that knows nothing of bounds, returns its vector with each outside value moved to the nearest end. A NaN stays, so `unpack` may still refuse it. |
| `free_names_at_ends()` | Names the free positions whose value equals a finite end. If a fit leaves any, don't trust it. |
| `bounds_of(name)` | Returns an entry's `lower` and `upper`, even if it's frozen. |
| `pack_gradient(gradient)` | Shortens a gradient of the whole vector, adding up tied entries. |
| `get(name)`, `get_part(name)`, `values()` | Reads an entry, or copies out a part or the whole vector. |
| `set(name, value)`, `set_part(name, values)`, `set_values(values)` | Writes them, and all that's tied to them. It's refused if a frozen value would change, a value is outside its bounds, or tied entries would differ. |
| `free_name_at(position)`, `free_names()` | Names the solver's entries. Tied entries go by the first of their names. |
| `position_of(name)`, `position_at(offset)` | Finds an entry in the solver's vector, or returns none if it's frozen. `position_at` also returns none for an offset outside the vector. |
| `carry_from(earlier)` | Takes each value from the entry of the same name. It's refused if one would be lost, because it's out of bounds, or its entry is gone, or is now frozen at or tied to another value. |
| `carry_from_lossy(earlier)` | Carries what it can, and returns a `Loss` for each of the rest. A value that's out of bounds is moved to the nearest end, unless it's NaN, and is reported too. |
| `carry_with_renames(earlier, renames)`, `carry_with_renames_lossy(earlier, renames)` | The same two carries, with a list of `rename(from, to)`. Both are also refused if `from` finds nothing in the earlier vector (`unknown_earlier_name`), or else `to` finds nothing in this one (`unknown_new_name`), or if two renames cover the same earlier entry. |

A rename takes an entry or a part to its new name, and not to its old one. Renaming `peak` to `peaks[0]` takes `peak.width` to `peaks[0].width`, and renaming `x` to `m[1]` takes `x[2]` to `m[1,2]`. The sizes may differ, and an entry with no counterpart counts as removed. Renames all apply at once, in any order, and other entries go by name. A loss goes by its earlier name. If several values go to one entry, it's given the renamed one that came first in the earlier vector, and any other that isn't kept is a loss, with the cause `replaced`, unless the entry is frozen or that value is out of bounds.

A `Loss` has the earlier `entry`, with its name and value, and a `cause`, and prints as a sentence. Print that, and not the cause's `phrase`, since a `removed` entry's name may still be declared. The loss's `removal` tells these apart:

| `removal` | When | The sentence |
|-|-|-|
| `:no_counterpart(new_name)` | A rename covers the entry. | x[2] was 3, and the new vector has no entry y[2] |
| `:not_one_entry` | None does, and its name now finds an array or a group. | k was 3, and is no longer one entry |
| none | None does, and its name finds nothing. A loss with another cause has no `removal` either. | w was 3, and is no longer declared |

A carry takes time in step with the earlier vector and the renames, however large the vector that it goes into, so you can gather many small fits into one model.

| On the `layout` of either | What it does |
|-|-|
| `size`, `name_at(offset)`, `names()` | Counts and names the entries. |
| `offset_of(name)`, `span_of(name)` | Returns an entry's offset, or a part's `start` and `end`. |

## Size and speed

A vector holds up to 2^32 entries. With 3 million, bench/main.stet packs and unpacks in about 1 ms, or 7 ms once any entry is bounded, and carries all the values over in about 0.2 s, with or without renames. In a hot loop, look offsets up beforehand, and index one copy of `values()`.

This is the peak memory of declaring and then making one vector, with the declaration counted, as measured in a native build at sizes from 1 to 17 million entries. It varies with the size, since tables grow in steps.

| The entries | Bytes each, at 10 million | Plan for |
|-|-|-|
| Have no bounds, ties or freezes | 25 | 30 |
| Include a few that are bounded | 41 | 50 |
| Are all tied in pairs, or all frozen | 55 | 70 |
| Are all bounded | 89 | 105 |
| Are all bounded, and tied or frozen too | 146 | 170 |

Each further vector takes about 24 bytes an entry, or 40 once any is bounded. While it runs, a carry takes up to about 70 bytes for each earlier entry, and more for the losses that it returns.

Groups can nest 100 deep on every target: native, JavaScript and Wasm. Deeper ones aren't refused, but end the program if the stack runs out. Under Node, that happens between 1,000 and 1,500 levels, and a browser may have less room.

## What's proved

The proofs are about calls that return or are refused. They don't rule out a panic, such as from a bad index inside the package, or running out of memory or stack. The proofs take the standard library's claims as given, including its union-find's.

Below, "just when" means in those cases and no others. An entry's *chain* is that entry and all that's tied to it, directly or through others.

**Names**
- A declaration is refused just when a name is empty, has a dot or a square bracket, or is used twice in a group, an axis is negative, or the vector or a group has more than 2^32 entries.
- A layout has just the parts that were declared, in order, with no gap or overlap, at any depth.
- Every offset has one name, and that name leads back to it. A name that `offset_of` accepts is the name of the entry that it finds, apart from spaces and leading zeros in an index.
- A part's name covers just the entries whose names start that way.
- A call is refused if its name finds nothing, or finds a part where it needs an entry. The rules for ties, freezes, bounds and vectors assume that each name finds what the call needs.

**Ties and freezes**
- `tie` joins the chains of its two entries and no others, and freezes both if either was frozen. They all get the overlap of the two entries' bounds. Two entries are refused just when they're frozen at different values, their bounds don't overlap, or one is frozen outside the other's. The refusal gives each name with its own value or bounds.
- `tie_parts` does the same for every pair in turn. Two parts are refused just when a pair would clash, or their shapes differ at any depth. A refusal for a clash names two entries that the first such pair would join, each with the value that it's really frozen at or the bounds that it really has, and those do clash.
- `freeze` and `freeze_part` freeze the whole chain of each of their entries, and nothing else. They're refused just when a frozen value would change, a value is outside its bounds, tied entries would differ, or the number of values is wrong. Neither they nor a tie ever moves a frozen value, even from 0 to -0.
- `thaw` frees the whole chain of each of its entries and nothing else, and keeps the ties. Neither it nor a freeze changes any bounds.

**Bounds**
- `bound` narrows the whole chain of each of its entries to the overlap, and changes nothing else. It's refused just when an end is NaN, the lower is above the upper, or an entry would have no overlap or be frozen outside it. In those last two cases it names the first such entry, with what clashes.
- An overlap has just the values that are within both bounds, and is the same in any order.
- `unbound` removes the bounds of the whole chain of each of its entries, and changes nothing else.
- No vector ever holds a value outside its entry's bounds, whether it's free or frozen.
- `bounds_of`, `lower_ends` and `upper_ends` give the bounds that were declared. NaN aside, a free vector of the right size unpacks just when each value is within its listed ends.
- A new vector's free entries start at the fill or the nearest end, with a fill of NaN taken as 0 where there are bounds.
- `clamped` moves each outside value to the nearest end and leaves the rest as they are, and refuses only a wrong size. If there's no NaN, its result unpacks.
- `free_names_at_ends` names just the free positions whose value equals a finite end, in order.

**Vectors**
- Unpacking and then packing returns the same free vector, and only one of the wrong size or with a value outside its bounds is refused. The refusal for bounds names the first such position, with its value and bounds. Packing and then unpacking restores every entry.
- Frozen entries have no position. Other entries share one just when they're tied. Every position belongs to some entry, and goes by the name of its first.
- Unpacking, setting and carrying never change a frozen value. What's set reads back, and only those entries and their ties change.
- A refused tie, freeze, thaw, bound, unbound, set, unpack or carry changes nothing.
- A freeze or set that's refused for its values names a frozen entry that it would change, an entry that it would put outside its bounds, or two tied ones that it would make differ.

**Carries**
- Without renames, each earlier value goes to the entry of the same name, if there is one. Tied entries take whichever of their values came first in the earlier vector. An entry keeps its value if it's frozen, or if nothing goes to its chain.
- A lossy carry moves a value that's out of bounds to the nearest end. If that value is NaN, the entry stays as it was.
- A lossy carry returns a `Loss` for each value that isn't kept and for no other, in order, with its name, value and cause.
- A removed entry's loss, whether it's returned or is in a refusal, has the `removal` that the table above gives it. The new vector really has no entry with that name, or with its new name if a rename covers it.
- `carry_from` is never refused when every value can be kept, and nor is `carry_with_renames` if its renames are accepted. That these two strict carries lose nothing is checked on every call.

**Renames**
- A renamed value goes to the entry that has its new name, with `to` in place of `from`, if there is one. It doesn't also go to its old name. Other values go by name.
- If several values go to one entry, only the renamed one that came first in the earlier vector is carried.
- Ties, freezes, bounds and losses then work as in any carry, and a loss goes by its earlier name.
- A list of renames is refused just when a name finds nothing or two cover the same earlier entry. The refusal gives such an entry, or such a name and the vector that lacks it. It only gives a rename's `to` if its `from` was found.
- A lossy carry gives the same vector as if the earlier entries had always had their new names. That comparison is only proved where a declaration could have just those names, in the same order. So it covers `k` to `rates.k`, but not a lone `peak` to `peaks[1]`, which has no `peaks[0]`. The other rules here cover both.
- If a list of renames is accepted, so is any other order of it, and a lossy carry gives the same vector.

## What's only tested

- Which part a refused declaration names, and which reason it gives.
- That `scalar`, `matrix` and the like make the parts in the table above, and that the spelling which the proofs use is the table's. Names are compared with a plain listing of generated, nested declarations.
- That a refused carry names its first loss, and that a strict carry gives the same vector in any order of its renames.
- That `rename` keeps its two names in order, and that the new names which the proofs use are the ones described above. They're compared with ones made by editing a name's text.
- Which fault is reported when a set, a freeze of a part or a list of renames has several, and which entries a refused `tie_parts` picks if several have bounds that clash.
- That a carry's time doesn't depend on the size of the vector that it goes into.
- The depth to which groups can nest.
- `pack_gradient`, and the wording of refusals and losses.

Generated runs of ties, freezes, thaws and bounds are also compared with a plain model, and carries, with and without renames, with ones made by hand. Both use 0, -0 and NaN.
