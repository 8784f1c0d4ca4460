// Times many small carries into large vectors, which a test can't do since its clock is simulated.
// Each run takes well under a second, and would take minutes if a carry went over the new vector.

import flatvec { Declaration, Vector, group, groups, rename, scalar, series }

const limit = 10s

data Failed { what: Text }

fn check(is_right: Bool, what: Str) {
  if not is_right { fail Failed { what } }
}

// Gives up as soon as the time has run out.
fn repeat_in_time<E>(label: Str, count: Int, work: fn(Int) fails E) {
  start = Clock.monotonic()
  for i in 0..count {
    work(i)
    if i % 100 == 0 or i == count - 1 {
      check(Clock.monotonic() - start < limit, "{label}: only {i} of {count} within {limit}")
    }
  }

  Console.print("{label}: {(Clock.monotonic() - start).ms()} ms")
}

type Carry = strict | lossy | strict_with_renames | lossy_with_renames

fn gather_peaks(carry: Carry, is_bounded: Bool) {
  count = 262_144
  peak = [scalar("center"), scalar("width"), scalar("height")]
  var one = Vector.new(Declaration.new([group("peak", peak)]))
  var declared = Declaration.new([groups("peaks", [count], peak)])
  if is_bounded { declared.bound("peaks", 0.0, 1_000_000.0) }
  var all = Vector.new(declared)
  label = "{if is_bounded { "bounded " } else { "" }}peaks, {carry.name}"
  repeat_in_time(label, count, i => {
    one.unpack([F64(i), 2.0, 3.0])
    renames = [rename("peak", "peaks[{i}]")]
    if carry is :strict_with_renames {
      all.carry_with_renames(one, renames)
    } else {
      check(all.carry_with_renames_lossy(one, renames).is_empty(), "{label}: a value was lost")
    }
  })

  for i in 0..count {
    check(all.get_part("peaks[{i}]") == [F64(i), 2.0, 3.0], "{label}: peaks[{i}] is wrong")
  }
}

// Returns the name of the first value that was lost, or that the carry was refused for.
fn first_loss(carry: Carry, earlier: Vector, edit later: Vector) -> Text? {
  renames = [rename("gain", "gain")]
  match carry {
    :strict => later.carry_from(earlier)
    :lossy => return later.carry_from_lossy(earlier).first()?.entry.name
    :strict_with_renames => later.carry_with_renames(earlier, renames)
    :lossy_with_renames =>
      return later.carry_with_renames_lossy(earlier, renames).first()?.entry.name
  } catch :would_lose(loss) {
    return loss.entry.name
  }

  none
}

fn carry_two_entries(has_ties_and_freezes: Bool) {
  parts = [scalar("gain"), scalar("offset")]
  var declared = Declaration.new([series("x", 4_000_000)] + parts)
  declared.bound("gain", 0.0, 5.0)
  if has_ties_and_freezes {
    for i in 0..4_000_000 by 4 {
      declared.tie("offset", "x[{i}]")
      declared.freeze("x[{i + 1}]", 1.0)
    }
  }

  var earlier = Vector.new(Declaration.new(parts))
  for carry in Carry.all {
    var later = Vector.new(declared)
    label = "two entries{if has_ties_and_freezes { " among ties" } else { "" }}, {carry.name}"
    earlier.unpack([2.0, 3.0])
    repeat_in_time(label, 100_000, _ => {
      check(first_loss(carry, earlier, edit later) is none, "{label}: a value was lost")
    })

    check(later.get("gain") == 2.0 and later.get("offset") == 3.0, "{label}: a value is wrong")

    earlier.unpack([7.0, 4.0])
    repeat_in_time("{label}, out of bounds", 100_000, _ => {
      check(first_loss(carry, earlier, edit later) == "gain", "{label}: gain wasn't reported")
    })

    expected = if carry is :strict | :strict_with_renames { [2.0, 3.0] } else { [5.0, 4.0] }
    check([later.get("gain"), later.get("offset")] == expected, "{label}: wrong after a loss")
  }
}

fn main() {
  for is_marked in [false, true] {
    gather_peaks(:strict_with_renames, is_bounded: is_marked)
    gather_peaks(:lossy_with_renames, is_bounded: is_marked)
    carry_two_entries(has_ties_and_freezes: is_marked)
  }
}
