// Why shares that are each in proportion to their pool's are in proportion to each other.
part of pooling

proof fn fair_shares_make_a_fair_pair(
  positions: [Position],
  a: Position,
  a_offset: Int,
  b: Position,
  b_offset: Int,
) {
  require is_fair_share(a_offset, a, positions), is_fair_share(b_offset, b, positions)

  claim if a.pool is not none and a.pool == b.pool { is_fair_pair(a.km, a_offset, b.km, b_offset) }

  pool = a.pool else return
  if b.pool != pool { return }
  matched = matchable_km(positions, pool)
  side_km = total_km(positions, pool, a.km > 0)
  if a.km > 0 and b.km > 0 {
    same_fraction(a.km, a_offset, b.km, b_offset, matched, side_km)
  }

  if a.km < 0 and b.km < 0 {
    same_fraction(-a.km, -a_offset, -b.km, -b_offset, matched, side_km)
  }
}

proof fn same_fraction(
  a_km: Int,
  a_offset: Int,
  b_km: Int,
  b_offset: Int,
  matched: Int,
  side_km: Int,
) {
  spec a_error = a_offset * side_km - a_km * matched
  spec b_error = b_offset * side_km - b_km * matched
  spec difference = a_offset * b_km - b_offset * a_km

  require a_km > 0, b_km > 0, -side_km < a_error < side_km, -side_km < b_error < side_km

  claim -(a_km + b_km) < difference < a_km + b_km

  // `matched` cancels out, which leaves only the two rounding errors.
  prove difference * side_km == a_error * b_km - b_error * a_km
}
