# Reviews

## 2027-01-08, after renames (d9356c2)

**No bug found.**

What I tried, all from a separate program that imports the package:
- About 830,000 random calls on 24,000 declarations, compared with a Python model written for this review: ties, freezes, bounds, sets, unpacks, gradients and all four carries, including a carry from a vector to itself. They had nested and empty parts, odd names, renames that collide or overlap, and 0, -0, NaN and infinities. Every value, loss and decision to refuse agreed.
- Malformed names in renames, empty parts with axes of 2^63 - 1, NaNs with different bits, and naming, freezing and bounding at the end of a declaration of 2^32 entries. I made no vector of more than 10 million.
- Times at 250,000 and at a million of each: ties in a chain or a star, tied rows, refused ties, parts in one group, and renames, even all to one entry. Each grew about in step, and none took over 2.4 s.
- README.md's example, the demo and the bench.

For the owner to decide:
- **A replaced value is dropped even when the renamed one doesn't arrive.** This is part of the first open question in NOTES.md. The earlier vector has a = NaN and b = 2, and the new one has b, bounded from 0 to 5, with a fill of 1. With a renamed to b, the lossy carry leaves b at 1, and says that b "is now replaced by a renamed entry". Both losses are reported, but the fitted 2 could have been kept.
- **A refusal doesn't say which vector lacks a name.** When peaks shrinks from 3 to 2, renaming peaks[2] to peaks[2] and renaming peaks[3] to peaks[1] both give just `nothing is named "…"`, though one is missing from the new vector and the other from the earlier one.
- **README.md's bytes for each entry leave out the declaration.** Making a vector of 10 million entries peaks at 25 bytes each with no bounds, and 41 with one entry bounded, as it says. With all of them bounded, it's 89.
- **NOTES.md says that groups nest to any depth,** while README.md gives the stack's limit. 70,000 levels work, and 100,000 end the program. No real model comes near that.

## 2027-01-08, a second look after renames (ea52bd7)

**One bug found, which is about speed.** I saw no wrong value, lost value or panic, apart from the stack's limit.

### Gathering many small fits into one vector by renames takes minutes

The input is a peak that's fitted for each pixel of a 512 by 512 image, and then carried into one joint model by the ticket's own rename. That model has 786,432 entries, about a quarter of the bench's in README.md.

```stet
n = 262_144
parts = [scalar("center"), scalar("width"), scalar("height")]
var one = Vector.new(Declaration.new([group("peak", parts)]))
var all = Vector.new(Declaration.new([groups("peaks", [n], parts)]))
for i in 0..n {
  one.unpack([F64(i), 2.0, 3.0])
  all.carry_with_renames(one, [rename("peak", "peaks[{i}]")])
}
```

It should take a second or so, since each call moves three values, and README.md has 3 million carried in 0.6 s. It took **3 minutes**, in each of two runs, though the values were right. Four times the peaks take about 15 to 35 times as long. In a release build:

| Peaks | `carry_with_renames` | `carry_with_renames_lossy` | `set_part` of the same values |
|-|-|-|-|
| 16,384 | 0.35 s | 0.18 s | 3 ms |
| 65,536 | 12 s | 3.6 s | 12 ms |
| 262,144 | 177 s | 85 s | 28 ms |

A carry without renames slows down too, at least into a vector with bounds: `carry_from_lossy` of two entries took 0.006 ms into 100,000 entries, and 1.4 ms into 4 million. No page promises a time for a small carry, and one carry for each change of a declaration isn't affected. But none warns of this either, and `set_part` won't do where the parts differ in size or order.

### What else I tried

I looked where the last review didn't, and none of this showed a bug.
- **Other targets.** 20,000 random runs of declaring, setting and all four carries gave the same 80 MB of values, bit for bit, and messages as native code, JavaScript and Wasm. They had names such as `__proto__`, an emoji and two spellings of é. The project's tests pass with `--js` and `--wasm`, apart from the two on memory, which don't run there.
- **Small calls on a large declaration,** 10,000 each at 100,000 to 4 million entries: ties, freezes, thaws, bounds, sets and reads, and refused ties, bounds and sets. None slowed down with the size. Nor did freezes 65,536 entries apart, or a chain that's tied from its far end.
- **Several threads.** 20,000 jobs that copy and change one declaration and one vector gave the same answers in parallel as in turn, and left the originals alone.
- **Shipping.** `stet release` passes on the package, and so do `stet add`, `stet prove deps` and `stet release` in a new program that uses it.
- **Messages and odd arguments.** Refusals tell apart values that differ in the last bit. Indexes with a sign, other digits or more than 64 bits are refused, and offsets at Int's ends find nothing. A NaN in a frozen entry's gradient doesn't reach the solver.

For the owner to decide:
- **"Is no longer declared" can be said of a name that still is.** The earlier vector has x = [1, 2, 3], and the new one has a series x of 3 and a series y of 2. With x renamed to y, the loss reads "x[2] was 3, and is no longer declared", though it's y[2] that's missing. The cause is the one that NOTES.md gives, but the words send the user to the wrong name.
- **The stack's limit is far lower off native,** and README.md only gives the native one. Under node, Wasm takes 1,000 nested groups but not 3,000, and JavaScript takes 3,000 but not 10,000. No real model comes near that.
