// The slope of each millimeter of track, kept as prefix sums. Gravity pulls on a whole train, and
// this gives the total slope under it in two reads, however long it is.
import ./units { Distance, Fixed, Height }

// A distance along the rail, and the height there. The slope is constant between two points.
pub type Point = (Distance, Height)

// The sums drop these low bits of a Fixed, so that each fits in 32 bits.
const dropped_bits = 8

// Cell i is the track from i mm to i + 1 mm past the origin. The table begins `lead` cells before
// the origin, so that a train which straddles it needs no wrapping.
pub type SlopeTable { sums: List<i32>, lead: Distance }

// The points go in order from distance 0 to the end of the lap, which has the same height.
pub fn SlopeTable.new(points: [Point], origin: Distance, lead: Distance) -> SlopeTable {
  slopes = cell_slopes(points)
  var sums: List<i32> = [0], sum = 0
  for cell in -lead..slopes.size {
    sum += slopes[(origin + cell).floor_mod(slopes.size)]
    sums.push(i32(sum))
  }

  SlopeTable { sums, lead }
}

// Returns how much higher the track is at `front` than it is `length` mm further back. The length
// can't be more than the table's lead.
pub inline fn SlopeTable.rise(self, front: Int, length: Int) -> Fixed {
  (Int(@sums[@lead + front]) - @sums[@lead + front - length]) << dropped_bits
}

// Each slope is the difference of two rounded heights, so rounding never adds up along the track.
fn cell_slopes(points: [Point]) -> List<Int> {
  var slopes = List<Int>()
  for i in 1..points.size {
    run = points[i].0 - points[i - 1].0
    rise = units.from_mm(points[i].1 - points[i - 1].1) >> dropped_bits
    for cell in 0..run { slopes.push(rise * (cell + 1) / run - rise * cell / run) }
  }

  slopes
}
