// Offsets excess distance against unused distance within each pool.
import ./units { SignedKm }

part proofs/pooling

// A car's excess distance, or its unused distance if `km` is negative. A car with no pool may not
// be offset against any other.
pub data Position { pool: Text?, km: SignedKm }

// The cars of one pool that have excess distance, or those that have unused distance.
data Side { pool: Text, is_excess: Bool }

// Returns the part of each position that's offset. If one side of a pool has more than the other
// can match, its cars share in proportion to their distances.
pub fn offsets(positions: [Position]) -> List<Position> {
  claim result.size == positions.size

  // No car receives more than its excess, or gives more than it has left unused.
  claim every i in 0..positions.size { is_part_of(result[i], positions[i]) }

  // A pool's cars receive just what its other cars give, and that's all that can be matched.
  claim every pool: Text {
    total_km(result, pool, true) == matchable_km(positions, pool)
      and total_km(result, pool, false) == matchable_km(positions, pool)
  }

  // Each share is within a kilometer of its exact proportion.
  claim every i in 0..positions.size { is_fair_share(result[i].km, positions[i], positions) }

  claim every i in 0..positions.size {
    every j in 0..positions.size {
      if positions[i].pool is not none and positions[i].pool == positions[j].pool {
        is_fair_pair(positions[i].km, result[i].km, positions[j].km, result[j].km)
      }
    }
  } by {
    fair_shares_make_a_fair_pair(positions, positions[i], result[i].km, positions[j], result[j].km)
  }

  totals = side_totals(positions)

  // What rounding takes from one car's share is carried to the next on the same side.
  var shares = List<Position>(), carries = Map<Side, i128>()
  for at, position in positions {
    invariant shares.size == at
    invariant every i in 0..at { is_part_of(shares[i], positions[i]) }
    invariant every i in 0..at { is_fair_share(shares[i].km, positions[i], positions) }
    invariant every side: Side {
      0 <= (carries.get(side) else 0) < max(total_km(positions, side.pool, side.is_excess), 1)
    }

    invariant every side: Side {
      total_km(shares, side.pool, side.is_excess) * total_km(positions, side.pool, side.is_excess)
          + (carries.get(side) else 0)
        == matchable_km(positions, side.pool) * total_km(positions[..at], side.pool, side.is_excess)
    }

    var km = 0
    if position.side() is some(side) {
      own_km = totals[side]
      other_km = totals.get(Side { ..side, is_excess: not side.is_excess }) else 0
      due = i128(min(own_km, other_km)) * position.km.abs() + (carries.get(side) else 0)
      carries[side] = due % own_km
      km = Int(due / own_km)
    }

    shares.push(Position { pool: position.pool, km: if position.km > 0 { km } else { -km } })
  }

  shares
}

fn side_totals(positions: [Position]) -> Map<Side, Int> {
  claim every side: Side {
    (result.get(side) else 0) == total_km(positions, side.pool, side.is_excess)
  }

  var totals = Map<Side, Int>()
  for position in positions {
    if position.side() is some(side) { totals.get_or_insert(side, 0) += position.km.abs() }
  }

  totals
}

fn Position.side(self) -> Side? {
  if @km == 0 { none } else { Side { pool: try @pool, is_excess: @km > 0 } }
}

pub spec fn is_part_of(part: Position, whole: Position) -> Bool {
  part.pool == whole.pool
    and min(whole.km, 0) <= part.km <= max(whole.km, 0)
    and (whole.pool is not none or part.km == 0)
}

pub spec fn is_fair_share(km: Int, whole: Position, positions: [Position]) -> Bool {
  opaque
  pool = whole.pool else return true
  side_km = total_km(positions, pool, whole.km > 0)
  whole.km == 0 or (km * side_km - whole.km * matchable_km(positions, pool)).abs() < side_km
}

pub spec fn total_km(positions: [Position], pool: Text, is_excess: Bool) -> Int {
  claim result >= 0

  positions.sum(position => {
    if position.pool != pool {
      0
    } else if is_excess {
      max(position.km, 0)
    } else {
      max(-position.km, 0)
    }
  })
}

pub spec fn matchable_km(positions: [Position], pool: Text) -> Int {
  min(total_km(positions, pool, true), total_km(positions, pool, false))
}

// Compares what two cars of one pool offered with what was offset. If one has excess and the other
// has unused distance, they aren't both left with some. If they're on the same side, the same
// fraction of each is offset, give or take a kilometer.
pub spec fn is_fair_pair(a_km: Int, a_offset: Int, b_km: Int, b_offset: Int) -> Bool {
  opaque
  if a_km == 0 or b_km == 0 { return true }
  if (a_km > 0) != (b_km > 0) { return a_offset == a_km or b_offset == b_km }
  (a_offset * b_km - b_offset * a_km).abs() < (a_km + b_km).abs()
}
