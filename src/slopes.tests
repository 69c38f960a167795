const hill: List<Point> = [(0, 0), (100, 50), (300, 50), (400, 0)]

test "the rise under a train is its nose's height less its tail's" {
  slopes = SlopeTable.new(hill, origin: 0, lead: 60)
  expect slopes.rise(80, 60) == units.from_mm(30)
  expect slopes.rise(140, 60) == units.from_mm(10)
  expect slopes.rise(200, 60) == 0
  expect slopes.rise(400, 60) == units.from_mm(-30)
}

test "a train that straddles the origin feels both sides" {
  expect SlopeTable.new(hill, origin: 0, lead: 60).rise(10, 60) == units.from_mm(5 - 25)
  expect SlopeTable.new(hill, origin: 100, lead: 60).rise(10, 60) == units.from_mm(50 - 25)
}

fn plain_height(points: [Point], distance: Int) -> F64 {
  at = distance.floor_mod(points[points.size - 1].0)
  i = points.find_where(point => point.0 > at) else panic("the last point ends the lap")
  share = F64(at - points[i - 1].0) / F64(points[i].0 - points[i - 1].0)
  F64(points[i - 1].1) + share * F64(points[i].1 - points[i - 1].1)
}

test "it agrees with heights worked out in floats" (
  legs: List<(u8, Height)>,
  origin: u16,
  length: u8,
) {
  var points: List<Point> = [(0, 0)], lap = 0
  for (run, height) in legs + [(0, 0)] {
    lap += Int(run) + 1
    points.push((lap, height))
  }

  slopes = SlopeTable.new(points, origin, length)
  for front in 0..=lap {
    expected = plain_height(points, origin + front) - plain_height(points, origin + front - length)
    actual = F64(slopes.rise(front, length)) / F64(units.from_mm(1))

    // Each of the two heights is rounded to 1/65,536 mm.
    expect (actual - expected).abs() < 2.0 / 65_536.0
  }
}

// The plain version divides for each cell.
fn plain_slopes(points: [Point]) -> List<Int> {
  var slopes = List<Int>()
  for i in 1..points.size {
    run = points[i].0 - points[i - 1].0
    rise = units.from_mm(points[i].1 - points[i - 1].1) >> dropped_bits
    for cell in 0..run { slopes.push(rise * (cell + 1) / run - rise * cell / run) }
  }

  slopes
}

fn expect_plain_slopes(points: [Point], origin: Distance) {
  (slopes, plain) = (SlopeTable.new(points, origin, lead: 1), plain_slopes(points))
  for front in 0..=plain.size {
    expect slopes.rise(front, 1)
      == plain[(origin + front - 1).floor_mod(plain.size)] << dropped_bits
  }
}

test "each cell's slope is exactly the plain one" (up: u16, down: u8, top: Height, origin: u16) {
  expect_plain_slopes([(0, 0), (Int(up) + 1, top), (Int(up) + down + 2, 0)], origin)
}

test "the longest and the steepest straights are exact too" {
  expect_plain_slopes([(0, 0), (each(1, 999_983), each(1, 9973, 10_000)), (1_000_000, 0)], 77)
}
