// What the tests of several parts share. Each test is beside the file that it's about.

fn angles_in(book: [Str]) -> List<Angle> { book.map(entry => Angle.parse(entry)) }
fn deflections_in(book: [Str]) -> List<Deflection> { book.map(entry => Deflection.parse(entry)) }

// One route, booked in each of the three ways.
const to_right = ["195-20-10", "150-05-45", "204-34-12"]
const to_left = ["164-39-50", "209-54-15", "155-25-48"]
const deflected = ["15-20-10 R", "29-54-15 L", "24-34-12 R"]
const route_start = Angle(350)
const route_end = Angle(359, 59, 57)
