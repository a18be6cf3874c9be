// Why the matches that are recorded stay sound as the fleet changes.
part of rebates

// No closed contract changes, and any that's newly closed has all its kilometers waiting.
pub proof fn open_contracts_have_no_part(before: [Contract], after: [Contract]) {
  require are_sound(before), after.size == before.size
  require every i in 0..before.size {
    after[i] == before[i] or (before[i].closing is none and has_no_match(after[i]))
  }

  claim are_sound(after)

  prove every i in 0..after.size { is_accounted_for(after[i], after) } by {
    prove is_accounted_for(before[i], before)
    prove every k in 0..rebates_of(after[i]).size { has_other_side(after[i], k, after) } by {
      prove has_other_side(before[i], k, before)
    }
  }
}
