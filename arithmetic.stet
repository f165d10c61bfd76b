// Sums and differences, worked out on the packed words with no division and no branches.

part of bearings

// The bit just above each field, which is where its carry lands.
const carry_bits: u32 =
  (1 << seconds_shift) | (1 << minutes_shift) | (1 << degrees_shift) | (1 << turn_shift)

const field_bits: u32 = (1 << turn_shift) - 1

// The result of a sum or a difference, with the carry_bits of the columns that carried or borrowed.
data Carried { angle: Angle, carries: u32 }

// Adds two angles. A sum of 360° or more wraps around through north.
pub fn Angle.plus(self, other: Angle) -> Angle {
  claim result.in_tenths() == (@in_tenths() + other.in_tenths()) % tenths_per_turn
  claim never allocates

  add_words(self, other).angle
}

// Subtracts an angle. A difference below 0° wraps around through north.
pub fn Angle.minus(self, other: Angle) -> Angle {
  claim result.in_tenths() == (@in_tenths() - other.in_tenths()).floor_mod(tenths_per_turn)
  claim never allocates

  subtract_words(self, other).angle
}

// The opposite direction. This gives a back azimuth, or an azimuth from south.
pub fn Angle.reversed(self) -> Angle {
  claim (result.in_tenths() - @in_tenths()).abs() == 180 * tenths_per_degree
  claim never allocates

  @plus(Angle(180))
}

inline fn add_words(a: Angle, b: Angle) -> Carried {
  claim is_column_sum(a, b, result.carries, result.angle)

  // The sum must have the bias just once, so it's taken off one side.
  unbiased = b.unbiased()
  sum = a.word +% unbiased

  // A bit of the sum differs from the xor of its inputs exactly where a carry came in.
  carries = (sum ^ a.word ^ unbiased) & carry_bits

  // A field that carried has used up its bias, and needs it back.
  Carried { angle: Angle { word: (sum & field_bits) + bias_below(carries) }, carries }
}

inline fn subtract_words(a: Angle, b: Angle) -> Carried {
  // A subtraction is checked by adding back, and then each borrow is a carry.
  claim is_column_sum(result.angle, b, result.carries, a)

  difference = a.word -% b.word
  borrows = (difference ^ a.word ^ b.word) & carry_bits

  // The two biases cancel. But a field that borrowed got a power of two where it was owed only its
  // radix, and the excess is exactly its bias. So only the other fields need theirs back.
  word = (difference & field_bits) + bias_below(borrows ^ carry_bits)
  Carried { angle: Angle { word }, carries: borrows }
}

// The bias of each field whose carry bit is set. The subtraction turns each such bit into a mask of
// the six bits below it. That does for the degrees too, whose bias has no bits in its lowest three.
inline fn bias_below(carries: u32) -> u32 { (carries - (carries >> 6)) & bias }

// Whether a + b = sum when it's added up on paper, with these carries.
spec fn is_column_sum(a: Angle, b: Angle, carries: u32, sum: Angle) -> Bool {
  second = Int((carries >> seconds_shift) & 1)
  minute = Int((carries >> minutes_shift) & 1)
  degree = Int((carries >> degrees_shift) & 1)
  turn = Int((carries >> turn_shift) & 1)
  a.tenths() + b.tenths() == sum.tenths() + 10 * second
    and a.seconds() + b.seconds() + second == sum.seconds() + 60 * minute
    and a.minutes() + b.minutes() + minute == sum.minutes() + 60 * degree
    and a.degrees() + b.degrees() + degree == sum.degrees() + 360 * turn
}
