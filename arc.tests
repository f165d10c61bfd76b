fn arc(from: Degrees, to: Degrees) -> Arc { Arc(Angle(from), Angle(to)) }

test "an arc across north has both its ends, and nothing past them" {
  expect arc(350, 10).contains(each(Angle(350), Angle(359, 59, 59, 9), Angle(0), Angle(10)))
  expect not arc(350, 10).contains(each(Angle(349, 59, 59, 9), Angle(10, 0, 0, 1), Angle(180)))
  expect arc(350, 10).width() == Angle(20)
}

expect arc(350, 20).intersect(arc(355, 40)) == :one(arc(355, 20))
expect arc(350, 20).intersect(arc(5, 10)) == :one(arc(5, 10))
expect arc(350, 20).intersect(arc(350, 20)) == :one(arc(350, 20))
expect arc(350, 20).intersect(arc(21, 349)) == :apart
expect arc(300, 100).intersect(arc(80, 320)) == :two(arc(80, 100), arc(300, 320))

test "arcs that only touch share that direction" {
  expect arc(350, 0).intersect(arc(0, 10)) == :one(arc(0, 0))
  expect arc(0, 180).intersect(arc(180, 0)) == :two(arc(0, 0), arc(180, 180))
}

test "overlaps are printed as their pieces" {
  expect "{arc(0, 1).intersect(arc(2, 3))}" == "no overlap"
  expect "{arc(0, 2).intersect(arc(1, 3))}" == `1°00'00.0" to 2°00'00.0"`
  expect "{arc(0, 3).intersect(arc(2, 1))}"
    == `0°00'00.0" to 1°00'00.0" and 2°00'00.0" to 3°00'00.0"`
}

// A small compass, whose points are in clockwise order and differ in every column.
const points = [
  Angle(0),
  Angle(0, 0, 0, 1),
  Angle(0, 0, 59, 9),
  Angle(0, 1),
  Angle(179, 59),
  Angle(180),
  Angle(359, 59, 59, 9),
]

// The points that are met in walking clockwise along an arc.
fn walk(along: Arc) -> List<Angle> {
  var at = points.find(along.from) else panic("an arc begins at one of the points")
  var met: List<Angle> = [points[at]]
  while points[at] != along.to {
    at = (at + 1) % points.size
    met.push(points[at])
  }

  met
}

test "every overlap on a small compass is what walking both arcs finds" {
  arcs = points.flat_map(from => points.map(to => Arc(from, to)))
  for a in arcs {
    expect points.filter(point => a.contains(point)) == walk(a).sorted()
    for b in arcs {
      found = match a.intersect(b) {
        :apart => List<Angle>()
        :one(piece) => walk(piece)
        :two(first, second) => walk(first) + walk(second)
      }

      expect found.sorted() == walk(a).filter(point => walk(b).has(point)).sorted()
    }
  }
}
