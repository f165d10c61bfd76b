// Times the package's arithmetic, beside a plain sum that counts tenths and divides.

import bearings { Angle, Arc, Sweep, balance, carry_angles, tenths_per_turn }
import random
import extra/timing

const batch_size = 4096
const large_loop_size = 1_000_000

fn plain_plus(a: Angle, b: Angle) -> Angle {
  Angle.from_tenths((a.in_tenths() + b.in_tenths()) % tenths_per_turn)
}

// Each sum waits for the one before, as in carrying an azimuth along a traverse.
fn running_sum(angles: [Angle], add: fn(Angle, Angle) -> Angle) -> Angle {
  var sum = Angle(0)
  for angle in angles { sum = add(sum, angle) }
  sum
}

// The corners of a regular polygon, each measured up to a second out.
fn measured_loop(edit rng: random.Rng, size: Size) -> List<Angle> {
  exact = tenths_per_turn / 2 - tenths_per_turn / size
  List.filled_by(size, _ => Angle.from_tenths(exact + rng.below(21) - 10))
}

fn balanced(take corners: List<Angle>) -> List<Angle> {
  _ = balance(edit corners, :interior, Angle(359))
  corners
}

fn last_direction(angles: [Angle]) -> Angle? {
  carry_angles(angles, :right, Angle(0)).last()?.answer
}

fn main() {
  var rng = random.new(1)
  angles = List.filled_by(batch_size, _ => Angle.from_tenths(rng.below(tenths_per_turn)))
  batch = timing.inputs_with_size([angles], "angles", list => list.size)
  arcs = List.filled_by(batch_size / 2, i => Arc(angles[2 * i], angles[2 * i + 1]))
  pairs = timing.inputs(List.filled_by(arcs.size - 1, i => (arcs[i], arcs[i + 1])))
  single = timing.inputs(angles)
  texts = timing.inputs(angles.map(angle => "{angle}"))
  small_loop = timing.inputs([measured_loop(edit rng, 12)])
  large_loop = timing.inputs([measured_loop(edit rng, large_loop_size)])

  report = timing.run((edit bench) => {
    bench.time("plain sum of a batch", batch, list => running_sum(list, plain_plus))
    bench.time("packed sum of a batch", batch, list => running_sum(list, (a, b) => a.plus(b)))
    bench.time("total of a batch", batch, list => Sweep.total(list))
    bench.time("intersect", pairs, ((a, b)) => a.intersect(b))
    bench.time("print", single, angle => "{angle}")
    bench.time("parse", texts, text => Angle.parse(text))
    bench.time_with_setup("balance 12", small_loop, list => copy list, balanced)
    bench.time_with_setup("balance a million", large_loop, list => copy list, balanced)
    bench.time("carry a million", large_loop, list => last_direction(list))
  })

  Console.print(report.text())
}
