// The simulation's numbers. They're all integers, so a run is the same on every machine.
//
// A tick is a millisecond, and lengths are in millimeters, so a millimeter per tick is 1 m/s.

pub const ticks_per_second = 1000

pub type Tick = Size
pub const last_tick: Tick = 1 << 56

// A length, speed or acceleration in millimeters and ticks, with this many bits after the point.
pub type Fixed = Int
const fraction_bits = 24
pub const one_mm: Fixed = 1 << fraction_bits

// 9.80665 m/s², in millimeters per tick per tick.
pub const gravity: Fixed = (980_665 << fraction_bits) / 100_000_000

// These ranges keep the arithmetic within its words. They also keep a train under 20 mm a tick, so
// that the shortest one can't pass a sensor between two ticks. The exception is a train that
// nothing slows for thousands of laps, not even friction, since rounding gives it a little speed on
// each.
pub type Distance = Int where 0 <= it <= 1_000_000
pub type Height = Int where 0 <= it <= 10_000
pub type TrainLength = Int where 50 <= it <= 5000
pub type Share = Fixed where 0 <= it <= (1 << fraction_bits) / 50  // 1 / a TrainLength.

pub inline fn from_mm(mm: Int) -> Fixed { mm << fraction_bits }

// Rounds down.
pub inline fn to_mm(length: Fixed) -> Int { length >> fraction_bits }

pub inline fn to_float(number: Fixed) -> F64 { F64(number) * (1.0 / F64(1 << fraction_bits)) }

// Rounds toward 0.
pub inline fn to_int(number: F64) -> Int { number.to_int() else panic("the number is finite") }

pub fn from_mm_per_second(speed: Int) -> Fixed { from_mm(speed) / ticks_per_second }

// Rounds to the nearest.
pub fn to_mm_per_second(speed: Fixed) -> Int { to_mm(speed * ticks_per_second + from_mm(1) / 2) }

// Rounds down.
pub inline fn multiply(a: Fixed, b: Fixed) -> Fixed { (a * b) >> fraction_bits }

// These are `to_mm` and `multiply` for claims, whose numbers have no limit.
pub spec fn whole_mm(length: Int) -> Int { length >> fraction_bits }

pub spec fn product(a: Int, b: Int) -> Int { whole_mm(a * b) }

expect multiply(from_mm(3) / 2, from_mm(4)) == from_mm(6)
expect to_mm_per_second(gravity * ticks_per_second) == 9807

test "a speed reads back as it was given" (speed: u16) {
  expect to_mm_per_second(from_mm_per_second(speed)) == speed
}
