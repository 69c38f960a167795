// The proof that along a ramp, the pull on a train stays close to a straight line.
part of slopes

// The pull with no rounding, and with 73 extra bits.
pub spec fn Ramp.exact_pull(self, share: Int, cell: Int) -> Int {
  (@front.sum - @back.sum + (@front.slope - @back.slope) * cell) * (share * units.gravity)
}

// The rise is rounded either way. Then the mean slope and the pull are each rounded down.
pub proof fn pull_is_near_a_line(ramp: Ramp, share: Share, cell: Int) {
  spec unrounded = (units.product(ramp.plain_rise(cell), share) * units.gravity) << 49
  spec rise_error = (share * units.gravity) << spare_bits
  claim unrounded <= ramp.exact_pull(share, cell) + rise_error
  claim unrounded > ramp.exact_pull(share, cell) - rise_error - (units.gravity << 49)
}
