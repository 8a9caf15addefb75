import math

// In this bed, one unit of volume is one step.
const bed = 50.0

test "a parcel is shared among the points that it lies across" {
  curves = Curves.of([Parcel { volume: 2.0, salt_in: 8.0, salt_out: -4.0 }], bed)
  expect curves.inlet == [2.0, 4.0, 2.0, 0.0] and curves.outlet == [-1.0, -2.0, -1.0, 0.0]
}

test "a parcel too small to move the position still brings its salt" {
  parcels = [
    Parcel { volume: 1.0, salt_in: 0.0, salt_out: 0.0 },
    Parcel { volume: 1e-30, salt_in: 3.0, salt_out: 0.0 },
  ]

  expect Curves.of(parcels, bed).inlet == [0.0, 3.0, 0.0]
}

test "the salt keeps its amount and its center" (pieces: List<(u8, u8)>) {
  var parcels = List<Parcel>(), flowed = 0.0, salt = 0.0, moment = 0.0
  for (size, amount) in pieces {
    volume = F64(size) / 37.0
    parcels.push(Parcel { volume, salt_in: F64(amount), salt_out: 0.0 })
    salt += F64(amount)
    moment += F64(amount) * (flowed + volume / 2.0)
    flowed += volume
  }

  inlet = Curves.of(parcels, bed).inlet
  expect (math.sum(inlet) - salt).abs() < 1e-6
  expect (math.dot(inlet, List.filled_by(inlet.size, i => F64(i))) - moment).abs() < 1e-4
}

test "a log may be as long as the limit, and no longer" {
  parcel = Parcel { volume: 1000.0, salt_in: 1.0, salt_out: 1.0 }
  expect Curves.of([parcel], 1.0).inlet.size == 50_002
  expect Curves.of([parcel], each(0.999, 1e-308)) fails :log_too_long
}

test "shapes are blurred forward, and scaled alike" {
  shapes =
    Curves { inlet: [0.0, 8e300, 0.0, 0.0, 0.0], outlet: [0.0, 0.0, 0.0, 4e300, 0.0] }.shapes()
  expect shapes.inlet == [0.0, 0.125, 0.375, 0.375, 0.125]
  expect shapes.outlet == [0.0, 0.0, 0.0, 0.0625, 0.1875]
  expect Curves { inlet: [each(F64.infinity(), 0.0)], outlet: [0.0] }.shapes() fails :out_of_range
  expect Curves { inlet: [1e-160], outlet: [1.0] }.shapes() fails :out_of_range
}

test "the outlet only leads if its salt comes first, however much of it there is" {
  gain = each(0.5, 1.0, 4.0)
  first: List<F64> = [2.0, 2.0, 0.0, 0.0]
  later: List<F64> = [0.0, 0.0, 2.0, 2.0]
  scaled = first.map(salt => salt * gain)
  expect Curves { inlet: later, outlet: scaled }.outlet_lead() == 0.25
  expect Curves { inlet: first, outlet: scaled }.outlet_lead() == -0.5
  expect Curves { inlet: scaled, outlet: later }.outlet_lead() == -0.75
}

test "an outlet with no salt has no lead" {
  expect Curves { inlet: [0.0, 1.0], outlet: [each(0.0, -1.0), 0.0] }.outlet_lead() == 0.0
}

test "weighed salt takes the place of the inlet's, and leaves the outlet alone" {
  curves = Curves { inlet: [9.0, 9.0, 9.0, 9.0], outlet: [0.0, 0.0, 1.0, 2.0] }
  slugs = [Slug { salt: 4.0, from: 0.25, to: 0.25 }, Slug { salt: 2.0, from: 1.0, to: 2.0 }]
  expect curves.with_inlet(slugs, bed) == Curves { ..curves, inlet: [3.0, 2.0, 1.0, 0.0] }
}

test "salt that went in before the curves begin moves their start back" {
  curves = Curves { inlet: [9.0, 9.0], outlet: [1.0, 2.0] }
  expect curves.with_inlet([Slug { salt: 4.0, from: -1.5, to: -1.5 }], bed)
    == Curves { inlet: [2.0, 2.0, 0.0, 0.0], outlet: [0.0, 0.0, 1.0, 2.0] }
}

test "the water before the curves begin counts toward the limit" {
  curves = Curves.of([Parcel { volume: 999.0, salt_in: 0.0, salt_out: 1.0 }], 1.0)
  expect curves.with_inlet([Slug { salt: 1.0, from: -1.0, to: 0.0 }], 1.0).inlet.size == 50_002

  from = each(-1.1, -1e300)
  expect curves.with_inlet([Slug { salt: 1.0, from, to: 0.0 }], 1.0) fails :log_too_long
}

fn is_gradual_with(start: List<F64>, level_points: Size, end: List<F64>) -> Bool {
  inlet = start + List.filled(level_points, 90.0) + end
  Curves { inlet, outlet: inlet }.is_gradual()
}

// Returns a straight climb from 0 to 90.
fn ramp(points: Size) -> List<F64> { List.filled_by(points, i => 90.0 * F64(i) / F64(points)) }

test "an edge is a change of a third of the height within a tenth of a bed volume" {
  expect not is_gradual_with(ramp(15), 1000, [])
  expect is_gradual_with(ramp(16), 1000, [])
  expect not is_gradual_with([], 1000, [])
}

test "a fall is an edge too, if a bed volume follows it" {
  expect not is_gradual_with(ramp(100), 1000, List.filled(51, 0.0))
  expect is_gradual_with(ramp(100), 1000, List.filled(50, 0.0))
}
