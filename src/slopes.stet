// The slope of each millimeter of track, kept as prefix sums. Gravity pulls on a whole train, and
// this gives the total slope under it from two rows, however long it is. The cells of a straight
// share a row, so the table takes a few kilobytes.
import ./units { Distance, Fixed, Height, Share }

part proofs/slopes

// A distance along the rail, and the height there. The slope is constant between two points.
pub type Point = (Distance, Height)

// The sums drop these low bits of a Fixed. Each is the exact height, rounded toward the height at
// the start of its straight, so rounding never adds up along the track.
const dropped_bits = 8

// A row has these extra bits, so that reading it needs no division. Over its cells the error stays
// under 1 / run, even for a run of a kilometer, so it can't change a sum.
const spare_bits = 33
pub const max_row_cells = 4096
pub type RampCell = Int where 0 <= it < max_row_cells

// The sum of the slopes before some cell, and the slope of each cell from there on.
data Row { sum: Int, slope: Int }

inline fn Row.after(self, cells: Int) -> Row { Row { sum: @sum + @slope * cells, slope: @slope } }

// Cell i is the track from i mm to i + 1 mm past the origin. The table begins `lead` cells before
// the origin, so that a train which straddles it needs no wrapping.
pub type SlopeTable {
  rows: List<Row>,
  starts: List<i32>,   // The first cell of each row, and then the end of the last.
  buckets: List<u32>,  // The rows of evenly spaced cells, which bound a search.
  bucket_bits: BucketBits,
  lead: Distance,
}
  claim @starts.size == @rows.size + 1 and @starts.is_sorted()
  claim @buckets.last() is some(last) and last == @rows.size - 1
  claim every i in 0..@buckets.size - 1 {
    is_row_of(@starts, @buckets[i], (i << @bucket_bits) - @lead)
  }

type BucketBits = Int where 0 <= it <= 20

// The last row goes on for ever.
spec fn is_row_of(starts: [i32], row: Int, cell: Int) -> Bool {
  0 <= row < starts.size - 1
    and starts[row] <= cell
    and (row == starts.size - 2 or cell < starts[row + 1])
}

// The points go in order from distance 0 to the end of the lap, which has the same height.
pub fn SlopeTable.new(points: [Point], origin: Distance, lead: Distance) -> SlopeTable {
  lap = points[points.size - 1].0
  var rows = List<Row>(), starts = List<i32>()
  for lap_start in -lead - (origin - lead).floor_mod(lap)..=lap by lap {
    for i in 1..points.size {
      (start, end) = (lap_start + points[i - 1].0, lap_start + points[i].0)
      for cell in max(start, -lead)..min(end, lap + 1) by max_row_cells {
        starts.push(i32(cell))
        rows.push(row_of(points[i - 1], points[i], skipped: cell - start))
      }
    }
  }

  starts.push(i32(lap + 1))
  SlopeTable.with_buckets(rows, starts, lead, lap)
}

fn SlopeTable.with_buckets(
  take rows: List<Row>,
  take starts: List<i32>,
  lead: Distance,
  lap: Distance,
) -> SlopeTable {
  require starts.size == rows.size + 1 and starts.is_sorted()
  require starts[0] == -lead and starts[rows.size] == lap + 1

  // There are a few buckets to a row, so most searches have nothing to do.
  bucket_bits = BucketBits(((lead + lap) / rows.size / 8).bit_width())
  var buckets = List<u32>(), row = 0
  for bucket in 0..((lead + lap) >> bucket_bits) + 1 {
    invariant starts[row] <= (bucket << bucket_bits) - lead

    while starts[row + 1] <= (bucket << bucket_bits) - lead { row += 1 }
    buckets.push(u32(row))
  }

  buckets.push(u32(rows.size - 1))
  SlopeTable { rows, starts, buckets, bucket_bits, lead }
}

// The height at a cell, from a plain search for its row.
spec fn SlopeTable.height(self, cell: Int) -> Int {
  opaque

  i = @starts[..@rows.size].find_last_where(start => start <= cell) else return 0
  @rows[i].height(cell - @starts[i])
}

spec fn Row.height(self, cell: Int) -> Int {
  ((@sum + @slope * cell) >> spare_bits) << dropped_bits
}

pub spec fn SlopeTable.plain_rise(self, front: Int, length: Int) -> Int {
  @height(front) - @height(front - length)
}

pub spec fn Ramp.plain_rise(self, cell: Int) -> Int { @front.height(cell) - @back.height(cell) }

proof fn height_is_in_row(slopes: SlopeTable, row: Int, cell: Int) {
  require is_row_of(slopes.starts, row, cell)

  claim slopes.height(cell) == slopes.rows[row].height(cell - slopes.starts[row])
}

// Returns how much higher the track is at `front` than it is `length` mm further back. The length
// can't be more than the table's lead.
pub inline fn SlopeTable.rise(self, front: Int, length: Int) -> Fixed {
  claim result == @plain_rise(front, length)

  @ramp(front, length).rise(0)
}

// The rows under the two ends of a train, which stay there for a number of cells. Over those, the
// rise changes at a constant rate, apart from rounding.
pub type Ramp { front: Row, back: Row, pub readonly cells: Int }

pub inline fn SlopeTable.ramp(self, front: Int, length: Int) -> Ramp {
  claim every cell in 0..max(result.cells, 1) {
    result.plain_rise(cell) == @plain_rise(front + cell, length)
  }

  back = front - length
  (i, j) = (@row_at(front), @row_at(back))
  found = Ramp {
    front: @rows[i].after(front - @starts[i]),
    back: @rows[j].after(back - @starts[j]),
    cells: min(@starts[i + 1] - front, @starts[j + 1] - back),
  }

  prove every cell in 0..max(found.cells, 1) {
    found.plain_rise(cell) == @plain_rise(front + cell, length)
  } by {
    height_is_in_row(self, i, front + cell)
    height_is_in_row(self, j, back + cell)
  }

  found
}

// The exact pull has 73 bits more than a Fixed: 33 spare less 8 dropped from the sums, and 24 each
// from the share and from gravity. A line keeps 32 of them, and loses these. SAFE rests on this,
// and the proof that a leg is exact fails with any other number.
const surplus_bits = 41

// The straight line that the pull on a train follows: where it starts, and what it gains in each
// cell. Both have 32 extra bits, and are rounded down.
pub inline fn Ramp.pull_line(self, share: Share) -> (Int, Int) {
  claim every cell: RampCell {
    0
      <= @exact_pull(share, cell) - ((result.0 + result.1 * cell) << surplus_bits)
      <= max_row_cells << surplus_bits
  }

  weight = i128(share * units.gravity)
  (start, slope) =
    (i128(@front.sum - @back.sum) * weight, i128(@front.slope - @back.slope) * weight)
  (Int(start >> surplus_bits), Int(slope >> surplus_bits))
}

// Whether the rise is the same in every cell, with no rounding, as it is on the level.
pub inline fn Ramp.is_constant(self) -> Bool {
  claim if result {
    every cell: RampCell { @plain_rise(cell) == @plain_rise(0) }
  }

  @front.slope == @back.slope and @front.slope % (1 << spare_bits) == 0
}

// The rise once the train has gone on by `cell` cells.
pub inline fn Ramp.rise(self, cell: RampCell) -> Fixed {
  claim result == @plain_rise(cell)

  ((@front.after(cell).sum >> spare_bits) - (@back.after(cell).sum >> spare_bits)) << dropped_bits
}

inline fn SlopeTable.row_at(self, cell: Int) -> Int {
  claim is_row_of(@starts, result, cell)

  bucket = (cell + @lead) >> @bucket_bits
  var row = Int(@buckets[bucket]), last = Int(@buckets[bucket + 1])
  while row < last {
    middle = (row + last + 1) / 2
    if @starts[middle] <= cell { row = middle } else { last = middle - 1 }
  }

  row
}

// The row that begins `skipped` cells into a straight.
fn row_of(from: Point, to: Point, skipped: Distance) -> Row {
  run = to.0 - from.0
  climb = units.from_mm((to.1 - from.1).abs()) >> dropped_bits
  base = (units.from_mm(from.1) >> dropped_bits) << spare_bits
  (climbed, slope) = (ratio(climb * skipped, run), ratio(climb, run))
  if to.1 >= from.1 {
    Row { sum: base + climbed, slope }
  } else {
    Row { sum: base + (1 << spare_bits) - 1 - climbed, slope: -slope }
  }
}

// Has the spare bits, and rounds up.
fn ratio(a: Int, b: Int) -> Int {
  ((a / b) << spare_bits) + ((a % b) << spare_bits).ceil_div(b)
}
