// Why what the table learns from one position is true of all that have its key.
part of verdicts

// The result that a true entry doesn't rule out.
spec fn result_bit(rules: Rules, position: Position) -> u64 {
  opaque

  claim result == not_win or result == not_draw or result == not_loss

  if can_force(rules, position, :win) { return not_win }
  if can_force(rules, position, :at_least_a_draw) { not_draw } else { not_loss }
}

spec fn is_true_entry(rules: Rules, entry: u64) -> Bool {
  opaque

  every position: Position {
    not stands_for(entry >> fact_bits, rules, position) or entry & result_bit(rules, position) == 0
  }
}

proof fn facts_rule_out(rules: Rules, position: Position, goal: Goal) {
  spec is_reached = can_force(rules, position, goal)
  claim facts_for(goal, is_reached) & result_bit(rules, position) == 0
  claim facts_for(goal, not is_reached) & result_bit(rules, position) != 0

  if can_force(rules, position, :win) {
    perfect.win_is_at_least_a_draw(rules, perfect.movers(position), perfect.waiters(position))
  }
}

proof fn reading_is_right(entry: u64, goal: Goal) {
  claim every rules: Rules {
    every position: Position {
      if is_true_entry(rules, entry) and stands_for(entry >> fact_bits, rules, position) {
        not has_facts(entry, facts_for(goal, not can_force(rules, position, goal)))
      }
    }
  } by {
    prove entry & result_bit(rules, position) == 0
    facts_rule_out(rules, position, goal)
  }
}

proof fn recording_is_right(entry: u64, key: Key, goal: Goal, is_reached: Bool) {
  require entry == empty or entry >> fact_bits == key

  spec recorded = entry | (u64(key << fact_bits) | facts_for(goal, is_reached))
  claim every rules: Rules {
    every position: Position {
      if (entry == empty or is_true_entry(rules, entry))
          and stands_for(key, rules, position)
          and is_reached == can_force(rules, position, goal) {
        is_true_entry(rules, recorded)
      }
    }
  } by {
    prove recorded >> fact_bits == key
    prove every other: Position {
      if stands_for(key, rules, other) { recorded & result_bit(rules, other) == 0 }
    } by {
      labeling.shared_key_means_alike(position, other, key)
      perfect.alike_means_same_verdict(rules, position, other, goal)
      prove entry & result_bit(rules, other) == 0
      facts_rule_out(rules, other, goal)
    }
  }
}
