# flatvec

A numerical solver wants one flat list of numbers, while you think in named things such as positions, rates and a small matrix. This package translates between the two. You declare the parts of your model, freeze the entries that are known, and tie together those that share a value. The solver then gets a shorter `List<F64>` with just the values that are free, and you read its answer by name.

## A first fit

Add the package to your program with `stet add PATH/TO/THIS/FOLDER local/flatvec`.

```stet
import local/flatvec { Declaration, Vector, group, scalar, series }

fn main() {
  var declared = Declaration.new([
    series("position", 3),
    group("rates", [scalar("birth"), scalar("death")]),
  ])
  declared.tie("position[0]", "position[2]")
  declared.freeze("rates.death", 0.5)

  var vector = Vector.new(declared)
  start = vector.pack()
  Console.print("{start}")  // [0, 0, 0]

  solved = [1.0, 2.0, 3.0]  // Your solver works this out from `start`.
  vector.unpack(solved)

  Console.print("{vector.get_part("position")}")  // [1, 2, 1]
  Console.print("{vector.get("rates.birth")}")  // 3
  Console.print("{vector.get("rates.death")}")  // 0.5
}
```

The vector has five entries, but the solver sees three, since two are tied and one is frozen. A call that's refused fails with a `Problem`, which prints as a sentence, and changes nothing.

For a longer example, demo/main.stet fits a model with a small solver, grows it and fits it again, and then fits it within tighter bounds.

## Parts and names

| Part | Its entries |
|-|-|
| `scalar("k")` | `k` |
| `series("x", 3)` | `x[0]`, `x[1]`, `x[2]` |
| `matrix("m", 2, 2)` | `m[0,0]`, `m[0,1]`, `m[1,0]`, `m[1,1]` |
| `array("t", [2, 3, 4])` | `t[0,0,0]` to `t[1,2,3]` |
| `group("rates", [scalar("k")])` | `rates.k` |
| `groups("peaks", [2], [scalar("width")])` | `peaks[0].width`, `peaks[1].width` |

Entries are laid out in that order, with no gaps. An entry's *offset* is its place in the whole vector, and its *position* is its place in the free vector. A call that takes a part also takes a row (`m[1]`), one of an array's groups (`peaks[0]`) or a single entry.

A part's name can't be empty, have a dot or a square bracket in it, or be used twice in one group, and an axis can't be negative. Names are compared exactly, but an index may have leading zeros, and spaces around it.

## The main calls

| On a `Declaration` | What it does |
|-|-|
| `Declaration.new(parts)` | Assigns the offsets. |
| `tie(a, b)`, `tie_parts(a, b)` | Ties two entries, or two parts of one shape entry by entry. It's refused if that would join entries that are frozen at different values. |
| `freeze(name, value)`, `freeze_part(name, values)` | Freezes entries, and all that's tied to them. It's refused for the same values as `set` is. |
| `thaw(name)` | Frees an entry or a part, and all that's tied to it. Its ties and bounds stay. |

| On a `Vector` | What it does |
|-|-|
| `Vector.new(declared, fill = 0.0)` | Starts the free entries at `fill`. Later changes to the declaration need a new Vector. |
| `pack()`, `unpack(free)`, `free_size()` | Gives and takes the solver's vector, and says how long it is. |
| `pack_gradient(gradient)` | Shortens a gradient of the whole vector, adding up tied entries. |
| `get(name)`, `get_part(name)`, `values()` | Reads an entry, or copies out a part or the whole vector. |
| `set(name, value)`, `set_part(name, values)`, `set_values(values)` | Writes them, and all that's tied to them. It's refused if a frozen value would change, a value is outside its bounds, or tied entries would differ. |
| `free_name_at(position)`, `free_names()` | Names the solver's entries. Tied entries go by the first of their names. |
| `position_of(name)`, `position_at(offset)` | Finds an entry in the solver's vector, or returns none if it's frozen. `position_at` also returns none for an offset outside the vector. |

| On the `layout` of either | What it does |
|-|-|
| `size`, `name_at(offset)`, `names()` | Counts and names the entries. |
| `offset_of(name)`, `span_of(name)` | Returns an entry's offset, or a part's `start` and `end`. |

## Bounds

Bounds keep an entry between two ends. The solver gets them as lists of lower and upper ends.

```stet
import local/flatvec { Declaration, Vector, scalar }

fn main() {
  var declared = Declaration.new([scalar("center"), scalar("width")])
  declared.bound("width", 0.0, 5.0)

  var vector = Vector.new(declared)
  Console.print("{vector.lower_ends()}")  // [-Infinity, 0]
  Console.print("{vector.upper_ends()}")  // [Infinity, 5]

  vector.unpack(vector.clamped([9.0, 9.0]))
  Console.print("{vector.values()}")  // [9, 5]
  Console.print(vector.free_names_at_ends().join(", "))  // width
}
```

| On a `Declaration` | What it does |
|-|-|
| `bound(name, lower, upper)` | Keeps an entry, or each entry of a part, between two ends, which are included and may be infinite. Bounding again narrows to the overlap, and tied entries share theirs. |
| `unbound(name)` | Removes the bounds of an entry or a part, and of all that's tied to it. |

| On a `Vector` | What it does |
|-|-|
| `lower_ends()`, `upper_ends()` | Gives the solver's limits, with a number for each free position. |
| `clamped(free)` | For a solver that knows nothing of bounds, returns its vector with each outside value moved to the nearest end. A NaN stays, so `unpack` may still refuse it. |
| `free_names_at_ends()` | Names the free positions whose value equals a finite end. If a fit leaves any, don't trust it. |
| `bounds_of(name)` | Returns an entry's `lower` and `upper`, even if it's frozen. |

A bound, tie or freeze is refused if it would leave an empty overlap, or a frozen value outside its bounds. Unpacking or setting a value outside its bounds is refused too. An entry without bounds runs from minus infinity to infinity, and only such an entry may be NaN.

In a new vector, a free entry starts at the nearest end if the fill is outside its bounds. A bounded entry takes a fill of NaN as 0.

## Carrying values to a changed model

When your model changes, make a vector from the new declaration, and carry the earlier vector's values into it. Each value goes to the entry of the same name, unless you give it a new name.

```stet
import local/flatvec { Declaration, Vector, rename, scalar, series }

fn main() {
  var earlier = Vector.new(Declaration.new([series("x", 2), scalar("k")]))
  earlier.unpack([1.0, 2.0, 3.0])

  var larger = Vector.new(Declaration.new([series("x", 3), scalar("k")]))
  larger.carry_from(earlier)
  Console.print("{larger.values()}")  // [1, 2, 0, 3]

  var smaller = Vector.new(Declaration.new([series("x", 1), scalar("rate")]))
  losses = smaller.carry_with_renames_lossy(earlier, [rename("k", "rate")])
  Console.print("{smaller.values()}")  // [1, 3]
  for loss in losses { Console.print("{loss}") }  // x[1] was 2, and is no longer declared
}
```

| On the new `Vector` | What it does |
|-|-|
| `carry_from(earlier)` | Takes each value from the entry of the same name. It's refused if one would be lost, because it's out of bounds, or its entry is gone, or is now frozen at or tied to another value. |
| `carry_from_lossy(earlier)` | Carries what it can, and returns a `Loss` for each of the rest. A frozen entry keeps its value, and tied entries take the value that came first in the earlier vector. A value that's out of bounds is moved to the nearest end, or isn't carried if it's NaN, and is a loss either way. |
| `carry_with_renames(earlier, renames)`, `carry_with_renames_lossy(earlier, renames)` | Does the same two carries, with a list of `rename(from, to)`. Both are also refused if `from` finds nothing in the earlier vector (`unknown_earlier_name`), or else `to` finds nothing in this one (`unknown_new_name`), or if two renames cover the same earlier entry. |

A carry moves only values, and no ties, freezes or bounds. A new entry keeps the value that it has, unless it's tied to one that's carried.

### Renames

A rename takes an entry or a part to its new name, and not to its old one. Renaming `peak` to `peaks[0]` takes `peak.width` to `peaks[0].width`, and renaming `x` to `m[1]` takes `x[2]` to `m[1,2]`. The sizes may differ, and an entry with no counterpart counts as removed, even if its old name is still declared.

Renames all apply at once, in any order. So two names can be swapped, and renaming `a` to `b` and `b` to `c` doesn't take `a` to `c`. If several values go to one entry, it's given the renamed one that came first in the earlier vector. Each of the others is a loss, unless the entry ends up with its value anyway.

### Losses

A `Loss` has the earlier `entry`, with its earlier name and value, and a `cause`, which is `removed`, `frozen`, `out_of_bounds`, `replaced` or `tied`. Losses are listed in the order of the earlier vector, and a refused carry names the first.

A loss prints as a sentence. Print that, or write your own words for a cause that you expect, as the demo does. Don't print the cause's `phrase`, since a `removed` entry's name may still be declared. The loss's `removal` tells these apart:

| `removal` | When | The sentence |
|-|-|-|
| `:no_counterpart(new_name)` | A rename covers the entry. | x[2] was 3, and the new vector has no entry y[2] |
| `:not_one_entry` | None does, and its name now finds an array or a group. | k was 3, and is no longer one entry |
| none | None does, and its name finds nothing. A loss with another cause has no `removal` either. | w was 3, and is no longer declared |

## Size and speed

A vector holds up to 2^32 entries. With 3 million, bench/main.stet packs and unpacks in about 1 ms, or 7 ms once any entry is bounded, and carries all the values over in about 0.2 s, with or without renames. In a hot loop, look offsets up beforehand, and index one copy of `values()`.

A carry takes time in step with the earlier vector and the renames, however large the vector that it goes into, so you can gather many small fits into one model.

This is the peak memory of declaring and then making one vector, with the declaration counted, as measured in a native build at sizes from 1 to 17 million entries. It varies with the size, since tables grow in steps.

| The entries | Bytes each, at 10 million | Plan for |
|-|-|-|
| Have no bounds, ties or freezes | 25 | 30 |
| Include a few that are bounded | 41 | 50 |
| Are all tied in pairs, or all frozen | 55 | 70 |
| Are all bounded | 89 | 105 |
| Are all bounded, and tied or frozen too | 146 | 170 |

Each further vector takes about 24 bytes an entry, or 40 once any is bounded. While it runs, a carry takes about 30 bytes for each earlier entry, or about 150 if renames spread the entries far apart, and more for the losses that it returns.

Groups can nest 100 deep on every target: native, JavaScript and Wasm. Deeper ones aren't refused, but end the program if the stack runs out. Under Node, that happens between 1,000 and 1,500 levels, and a browser may have less room.

## What's proved

The compiler proves these for every input. A call is refused if a name doesn't find the entry or the part that it needs, and the rules below are about the other calls.

- **Names.** The parts are laid out as they were declared, with no gap or overlap. Every offset has one name, which leads back to it, and a part's name covers just its own entries.
- **Packing.** Unpacking and then packing returns the same free vector, and packing and then unpacking restores every entry. Frozen entries have no position, tied entries that are free share one, and no others do.
- **Ties and freezes.** Tying, freezing, thawing, bounding or setting reaches the named entries and all that's tied to them, even through a chain, and nothing else. What's set reads back. Unpacking, setting and carrying never change a frozen value.
- **Bounds.** No vector ever holds a value outside its bounds, and the solver's lists have the ends that were declared. NaN aside, a free vector of the right size unpacks if and only if it's within those lists, as it always is once it's been `clamped`.
- **Refusals.** A tie, freeze, bound or set is refused for a clash of values or bounds if and only if there is one, and the refusal names entries that really have it. A refused call changes nothing.
- **Carries.** A lossy carry moves each value as described above, with or without renames. It reports every value that isn't kept and no other, in order, with its true cause and `removal`. A strict carry is never refused if its renames are valid and every value can be kept. That it loses nothing is checked on every call.
- **Renames.** The order of the renames doesn't change the vector that a lossy carry gives. That vector is also the same as if the earlier entries had always had their new names, but this is only proved where a declaration could have just those names, in the same order. So it covers `k` to `rates.k`, but not a lone `peak` to `peaks[1]`.

The proofs are about calls that return or are refused. They don't rule out a panic, such as from a bad index inside the package, or running out of memory or stack. They also take the standard library's claims as given, including its union-find's. For the exact claims, run `stet prove --list-claims`.

## What's only tested

- The wording of refusals and losses is only tested, and so is `pack_gradient`.
- So is the choice of fault to report when a set, a freeze of a part, a tie of parts or a list of renames has several, or when a strict carry would lose several values. The same goes for the part and the reason that a refused declaration gives.
- Tests show that `scalar`, `matrix`, `rename` and the like make what this page says, and that the proofs spell names and new names as this page does.
- Tests show that a strict carry gives the same vector in any order of its renames, that a carry's time doesn't depend on the size of the new vector, and how deep groups can nest.

Generated runs of ties, freezes, thaws and bounds are also compared with a plain model, and generated carries with ones made by hand. Both use 0, -0 and NaN.

## Where the code is

flatvec.stet has the public names, and the code behind them is in core/.

| To change | Look in |
|-|-|
| How parts get their offsets, and how names are spelled and read | layout.stet, names.stet |
| Ties, freezes and bounds | declaration.stet, marks.stet, part_ties.stet, bounds.stet |
| Which values may be frozen or set | writes.stet |
| Packing, reading and setting, and the solver's ends | vector.stet, packing.stet, ends.stet |
| Carries | routes.stet, carry.stet, losses.stet, renames.stet |
| The wording of refusals and losses | problem.stet |

core/specs/ defines terms that only claims use, core/proofs/ has lemmas, and proved.stet has the claims that take several calls. The tests are in tests/, and test/ has a script that times small carries. Before you commit, run `stet prove --thorough` and `stet test --thorough --scripts`.
