import math

// In this bed, one unit of volume is one step.
const bed = 50.0

fn curve_of(slugs: [Slug], bed_volume: F64 = bed) -> List<F64> {
  var curve = List<F64>()
  for slug in slugs { add_slug(edit curve, slug, bed_volume) }
  curve
}

test "a slug is shared among the points that it lies across" {
  expect curve_of([Slug { salt: 8.0, from: 0.0, to: 2.0 }]) == [2.0, 4.0, 2.0, 0.0]
  expect curve_of([Slug { salt: -4.0, from: 0.0, to: 2.0 }]) == [-1.0, -2.0, -1.0, 0.0]
}

test "a slug too small to move the position still brings its salt" {
  slugs = [Slug { salt: 0.0, from: 0.0, to: 1.0 }, Slug { salt: 3.0, from: 1.0, to: 1.0 + 1e-30 }]
  expect curve_of(slugs) == [0.0, 3.0, 0.0]
}

test "the salt keeps its amount and its center" (pieces: List<(u8, u8)>) {
  var slugs = List<Slug>(), flowed = 0.0, salt = 0.0, moment = 0.0
  for (size, amount) in pieces {
    volume = F64(size) / 37.0
    slugs.push(Slug { salt: F64(amount), from: flowed, to: flowed + volume })
    salt += F64(amount)
    moment += F64(amount) * (flowed + volume / 2.0)
    flowed += volume
  }

  curve = curve_of(slugs)
  expect (math.sum(curve) - salt).abs() < 1e-6
  expect (math.dot(curve, List.filled_by(curve.size, i => F64(i))) - moment).abs() < 1e-4
}

test "a log may be as long as the limit, and no longer" {
  slug = Slug { salt: 1.0, from: 0.0, to: 1000.0 }
  expect curve_of([slug], 1.0).size == 50_002
  expect curve_of([slug], each(0.999, 1e-308)) fails :log_too_long
}

test "the shorter curve is carried on with no salt" {
  expect Curves.of([1.0], [2.0, 3.0]) == Curves { inlet: [1.0, 0.0], outlet: [2.0, 3.0] }
  expect Curves.of([2.0, 3.0], [1.0]) == Curves { inlet: [2.0, 3.0], outlet: [1.0, 0.0] }
}

test "shapes are blurred forward, and scaled alike" {
  shapes =
    Curves { inlet: [0.0, 8e300, 0.0, 0.0, 0.0], outlet: [0.0, 0.0, 0.0, 4e300, 0.0] }.shapes()
  expect shapes.inlet == [0.0, 0.125, 0.375, 0.375, 0.125]
  expect shapes.outlet == [0.0, 0.0, 0.0, 0.0625, 0.1875]
  expect Curves { inlet: [each(F64.infinity(), 0.0)], outlet: [0.0] }.shapes() fails :out_of_range
  expect Curves { inlet: [1e-160], outlet: [1.0] }.shapes() fails :out_of_range
}

test "the outlet only leads if its salt comes first, however much of it there is" {
  gain = each(0.5, 1.0, 4.0)
  first: List<F64> = [2.0, 2.0, 0.0, 0.0]
  later: List<F64> = [0.0, 0.0, 2.0, 2.0]
  scaled = first.map(salt => salt * gain)
  expect Curves { inlet: later, outlet: scaled }.outlet_lead() == 0.25
  expect Curves { inlet: first, outlet: scaled }.outlet_lead() == -0.5
  expect Curves { inlet: scaled, outlet: later }.outlet_lead() == -0.75
}

test "an outlet with no salt has no lead" {
  expect Curves { inlet: [0.0, 1.0], outlet: [each(0.0, -1.0), 0.0] }.outlet_lead() == 0.0
}

test "slugs make up the inlet's curve, and leave the outlet's alone" {
  outlet: List<F64> = [0.0, 0.0, 1.0, 2.0]
  slugs = [Slug { salt: 4.0, from: 0.25, to: 0.25 }, Slug { salt: 2.0, from: 1.0, to: 2.0 }]
  expect Curves.of_slugs(slugs, outlet, bed) == Curves { inlet: [3.0, 2.0, 1.0, 0.0], outlet }
}

test "salt that went in before the curves begin moves their start back" {
  expect Curves.of_slugs([Slug { salt: 4.0, from: -1.5, to: -1.5 }], [1.0, 2.0], bed)
    == Curves { inlet: [2.0, 2.0, 0.0, 0.0], outlet: [0.0, 0.0, 1.0, 2.0] }
}

test "the water before the curves begin counts toward the limit" {
  outlet = curve_of([Slug { salt: 1.0, from: 0.0, to: 999.0 }], 1.0)
  expect Curves.of_slugs([Slug { salt: 1.0, from: -1.0, to: 0.0 }], outlet, 1.0).inlet.size
    == 50_002

  from = each(-1.1, -1e300)
  expect Curves.of_slugs([Slug { salt: 1.0, from, to: 0.0 }], outlet, 1.0) fails :log_too_long
}

fn is_gradual_with(start: List<F64>, level_points: Size, end: List<F64>) -> Bool {
  inlet = start + List.filled(level_points, 90.0) + end
  Curves { inlet, outlet: inlet }.is_gradual()
}

// Returns a straight climb from 0 to 90.
fn ramp(points: Size) -> List<F64> { List.filled_by(points, i => 90.0 * F64(i) / F64(points)) }

test "an edge is a change of a third of the height within a tenth of a bed volume" {
  expect not is_gradual_with(ramp(15), 1000, [])
  expect is_gradual_with(ramp(16), 1000, [])
  expect not is_gradual_with([], 1000, [])
}

test "a fall is an edge too, if a bed volume follows it" {
  expect not is_gradual_with(ramp(100), 1000, List.filled(51, 0.0))
  expect is_gradual_with(ramp(100), 1000, List.filled(50, 0.0))
}
