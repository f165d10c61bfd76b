#!/bin/sh
# Releases programs that say `must not panic`, in a separate project that adds the package as a
# user's does. Such a release proves the package's guards again, with less of its claims and none of
# proofs/, so the package's own proofs don't show that it will pass.
set -e
package=$PWD
project=$(mktemp -d)
trap 'rm -rf "$project"' EXIT
cd "$project"
stet new . tool empty >/dev/null
stet add "$package" survey/bearings >/dev/null

# Releases the program that's on standard input, or else prints it and why it was refused.
release() {
  cat >src/main.stet
  stet release --no-tests >log 2>&1 || { cat src/main.stet; grep -v unread log; exit 1; }
}

expect_output() {
  out/main >printed
  diff - printed
}

# A program that makes these calls, and prints any failure.
program_with() {
  cat <<END
must not panic

import survey/bearings {
  Angle, Arc, Bearing, Closing, Column, Deflection, Hand, Notation, Precision, Quadrant, Side,
  Sweep, Walk, balance, balance_angles, balance_deflections, carry_angles, carry_deflections,
  carry_loop, max_angles, tolerance_for,
}

fn call(
  a: Angle, b: Angle, n: Int, text: Str, edit angles: [Angle], edit turns: [Deflection],
  column: Column, hand: Hand, notation: Notation, precision: Precision, quadrant: Quadrant,
  side: Side, walk: Walk,
) {
  require angles.size <= max_angles, turns.size <= max_angles

$(printf '%s\n' "$1" | sed 's/^/  /')
}

fn main() {
  var angles = List<Angle>(), turns = List<Deflection>()
  call(
    Angle(1), Angle(2), 3, "4", edit angles, edit turns,
    :tenths, :left, :gons, :second, :north_east, :interior, :clockwise,
  )
}
END
}

grep -v -e '^//' -e '^$' "$package/test_programs/public_calls.txt" >calls

# A new public function has to be added to the list. `T.new` is called as `T`.
for name in $(sed -nE 's/\.new\(/(/; s/^pub (simd |inline )?fn (\w+\.)?(\w+).*/\3/p' \
    $(grep -l '^part of bearings' "$package"/*.stet "$package"/*/*.stet)); do
  grep -qw "$name" calls || { echo "test_programs/public_calls.txt doesn't call $name"; exit 1; }
done

program_with "$(cat calls)" | release

# What a release can prove of one call depends on which others it makes, so slow/each_call.sh tries
# each one alone too.
if [ "$1" = --each-call ]; then
  while read -r call; do program_with "$call" | release; done <calls
fi

release <<'END'
must not panic

import survey/bearings { Angle, balance }

fn main() {
  var corners = [Angle(60), Angle(60), Angle(60, 0, 3)]
  closing = balance(edit corners, :interior, Angle(0, 0, 10))
  Console.print("{closing.misclosure()} {corners}")
}
END

expect_output <<'END'
0°00'03.0" [59°59'59.0", 59°59'59.0", 60°00'02.0"]
END

release <<'END'
must not panic

import survey/bearings {
  Angle, Deflection, balance, balance_angles, balance_deflections, carry_loop, tolerance_for,
}

fn main() {
  var corners = [Angle(60), Angle(60), Angle(60, 0, 3)]
  _ = balance(edit corners, :interior, Angle.parse_tolerance(`10"`))
  for leg in carry_loop(corners, :interior, :clockwise, Angle(0)) {
    Console.print("{leg.direction()}")
  }

  var route = ["15-20-10 R", "29-54-15 L", "24-34-12 R"].map(entry => Deflection.parse(entry))
  tolerance = tolerance_for(route.size, k: Angle.parse_tolerance(`10"`))
  closing = balance_deflections(edit route, Angle(350), Angle(359, 59, 57), tolerance)
  Console.print("{closing.misclosure()} {route}")

  var angles = [Angle(90), Angle(270, 0, 4)]
  _ = balance_angles(edit angles, :right, Angle(10), Angle(10), tolerance)
  Console.print("{angles}")
  Console.print("{Angle.parse_in("50", :gons)}")
}
END

expect_output <<'END'
0°00'00.0"
120°00'01.0"
239°59'59.0"
0°00'00.0"
0°00'10.0" [15°20'06.6" R, 29°54'18.3" L, 24°34'08.7" R]
[89°59'58.0", 270°00'02.0"]
45°00'00.0"
END

# README.md's first program has to print what the block after it shows.
first_block() {
  awk -v fence='```' -v kind="$1" '
    is_inside && $0 == fence { exit }
    is_inside { print }
    $0 == fence kind { is_inside = 1 }
  ' "$package/README.md"
}

first_block stet | release
first_block text | expect_output
