// Calibrates sensors that read `gain * truth + bias`. They share a gain, and the first is known to
// have no bias. When a third sensor arrives, the fit starts from what was found for the first two.
// Last, the biases are held to what a data sheet allows, which shows that the third is faulty.

import flatvec { Declaration, Vector, groups, scalar }

const truths = [0.0, 1.0, 2.0, 3.0]
const readings = [[0.0, 2.1, 3.9, 6.0], [0.5, 2.4, 4.6, 6.5], [-1.0, 1.1, 2.9, 5.0]]

fn declare(sensor_count: Int) -> Declaration {
  var declared =
    Declaration.new([groups("sensors", [sensor_count], [scalar("gain"), scalar("bias")])])
  for i in 1..sensor_count { declared.tie("sensors[{i}].gain", "sensors[{i - 1}].gain") }
  declared.freeze("sensors[0].bias", 0.0)
  declared.bound("sensors[0].gain", 0.0, F64.infinity())
  declared
}

// The model only deals in names.
fn squared_error(vector: Vector, sensor_count: Int) -> F64 {
  var total = 0.0
  for sensor, row in readings[..sensor_count] {
    gain = vector.get("sensors[{sensor}].gain")
    bias = vector.get("sensors[{sensor}].bias")
    for i, truth in truths { total += (gain * truth + bias - row[i]).powi(2) }
  }

  total
}

// The solver only deals in flat vectors. It tries a step along each axis, no further than the ends,
// and halves the step when none helps.
fn minimize<E>(
  take start: List<F64>,
  lower: [F64],
  upper: [F64],
  cost: fn([F64]) -> F64 fails E,
) -> List<F64> fails E {
  var best = start, step = 1.0
  var lowest = cost(best)
  while step > 1e-9 {
    previous = lowest
    for axis in 0..best.size {
      for change in [step, -step] {
        var trial = best
        trial[axis] = (best[axis] + change).clamp(lower[axis], upper[axis])
        trial_cost = cost(trial)
        if trial_cost < lowest {
          best = trial
          lowest = trial_cost
        }
      }
    }

    if lowest == previous { step /= 2.0 }
  }

  best
}

fn fit(edit vector: Vector, sensor_count: Int) {
  Console.print("Solving for {vector.free_names().join(", ")}")
  start = vector.pack()
  best = minimize(start, vector.lower_ends(), vector.upper_ends(), free => {
    vector.unpack(free)
    squared_error(vector, sensor_count)
  })

  vector.unpack(best)
  for name in vector.free_names_at_ends() {
    Console.print(
      "Don't trust this fit: {name} is at an end of its bounds, {vector.bounds_of(name)}"
    )
  }
}

fn print_values(vector: Vector) {
  for name in vector.layout.names() { Console.print("  {name} = {vector.get(name).to_fixed(2)}") }
}

fn main() {
  var two = Vector.new(declare(2))
  fit(edit two, 2)
  print_values(two)

  var three = Vector.new(declare(3))
  three.carry_from(two)
  Console.print("A third sensor starts with a gain of {three.get("sensors[2].gain").to_fixed(2)}")
  fit(edit three, 3)
  print_values(three)

  var declared = declare(3)
  for sensor in 0..3 { declared.bound("sensors[{sensor}].bias", -0.75, 0.75) }
  var bounded = Vector.new(declared)
  for loss in bounded.carry_from_lossy(three) {
    if loss.cause is :out_of_bounds {
      Console.print("With the data sheet's bounds, {loss.entry.name} is now out of bounds")
    } else {
      Console.print("{loss}")
    }
  }

  fit(edit bounded, 3)
  print_values(bounded)
}
