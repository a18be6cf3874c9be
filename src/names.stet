// Refuses a name that could be taken for another, or for none: a car's, a pool's or a held car's.
import unicode
import ./contract { Contract }
import ./inconsistency { Inconsistency }

pub fn check(contracts: [Contract]) {
  claim succeeds == are_clean(contracts)

  for at, contract in contracts {
    if contract.car.is_empty() or is_padded(contract.car) {
      fail Inconsistency.bad_car_name(at + 1)
    }

    pool = contract.pool else continue
    if pool.is_empty() { fail Inconsistency.empty_pool_name(contract.car) }
    if is_padded(pool) { fail Inconsistency.padded_pool_name(contract.car) }
  }
}

fn is_padded(name: Str) -> Bool {
  claim is_clean(name) == not (name.is_empty() or result)

  unicode.trim(name) != name
}

// No car or pool is blank or padded.
pub spec fn are_clean(contracts: [Contract]) -> Bool {
  every contract in contracts {
    is_clean(contract.car) and if contract.pool is some(pool) { is_clean(pool) }
  }
}

spec fn is_clean(name: Str) -> Bool {
  opaque
  chars = name.char_list()
  chars.size > 0 and not chars[0].is_space() and not chars[chars.size - 1].is_space()
}

// If a mistyped name were ignored, the car that was meant would be billed.
pub fn check_held(contracts: [Contract], held: [Text]) {
  claim succeeds == has_cars(contracts, held)

  var unknown = Set.of(held)
  for at, contract in contracts {
    invariant every name in held {
      unknown.has(name) != any i in 0..at { contracts[i].car == name }
    }

    unknown.swap_remove(contract.car)
  }

  for name in held {
    if unknown.has(name) { fail Inconsistency.unknown_held_car(name) }
  }
}

// Each of these names is the car of some contract, open or closed.
pub spec fn has_cars(contracts: [Contract], cars: [Text]) -> Bool {
  every name in cars {
    any contract in contracts { contract.car == name }
  }
}
