// Verdicts and goals, and the table of solved positions: a hash table with open addressing, and one
// word for each entry.
part proofs/verdicts

import ./game { Rules }
import ./labeling { Key }
import ./perfect { can_force }
import ./position { Player, Position }

// The result of perfect play.
pub type Verdict = win_for(Player) | draw

pub fn Verdict.worth_to(self, player: Player) -> Int {
  match self {
    :win_for(winner) => if winner == player { 1 } else { -1 }
    :draw => 0
  }
}

// A search asks only whether the player to move can force this result.
pub type Goal = at_least_a_draw | win

// A player reaches a goal exactly when their opponent misses this one.
pub fn Goal.for_opponent(self) -> Goal {
  claim result != self

  if self is :win { :at_least_a_draw } else { :win }
}

// An entry is a key, above a bit for each result that has been ruled out for the player to move.
// Every entry rules something out, so none is mistaken for an empty slot.
const fact_bits = 8
const not_loss: u64 = 0b001
const not_draw: u64 = 0b010
const not_win: u64 = 0b100
const empty: u64 = 0

const initial_slots = 1024

// Nothing is ever evicted. At least half of the slots are empty, so a search soon reaches one.
pub type Table { slots: List<u64>, pub readonly size: Size } where slots.size.is_power_of_two()

pub spec fn Table.is_true(self, rules: Rules) -> Bool {
  opaque

  every entry in @slots { entry == empty or is_true_entry(rules, entry) }
}

pub spec fn stands_for(key: Key, rules: Rules, position: Position) -> Bool {
  labeling.is_key_of(position, key) and perfect.is_on_board(rules, position)
}

pub fn Table.new() -> Table {
  claim every rules: Rules { result.is_true(rules) }

  Table { slots: List.filled(initial_slots, empty), size: 0 }
}

// Returns whether the player to move can reach the goal, or none if that isn't known yet.
pub inline fn Table.reaches(self, key: Key, goal: Goal) -> Bool? {
  claim every rules: Rules {
    every position: Position {
      if @is_true(rules) and stands_for(key, rules, position) and result is some(known) {
        known == can_force(rules, position, goal)
      }
    }
  }

  entry = @slots[find_slot(@slots, key)]
  proof reading_is_right(entry, goal)
  if has_facts(entry, facts_for(goal, true)) { return true }
  if has_facts(entry, facts_for(goal, false)) { return false }
  none
}

pub fn Table.record(edit self, key: Key, goal: Goal, is_reached: Bool) {
  claim every rules: Rules {
    every position: Position {
      if (old self).is_true(rules)
          and stands_for(key, rules, position)
          and is_reached == can_force(rules, position, goal) {
        @is_true(rules)
      }
    }
  }

  slot = find_slot(@slots, key)
  proof recording_is_right(@slots[slot], key, goal, is_reached)
  if @slots[slot] == empty { @size += 1 }
  @slots[slot] |= (key << fact_bits) | facts_for(goal, is_reached)
  if @size > @slots.size / 2 { @grow() }
}

// A large table isn't in the cache, so this starts fetching a slot that will soon be read.
pub inline fn Table.prefetch(self, key: Key) { @slots.prefetch(home_slot(@slots, key)) }

fn Table.grow(edit self) {
  claim every entry in @slots { entry == empty or (old @slots).has(entry) }

  var larger = List.filled(2 * @slots.size, empty)
  for entry in @slots {
    if entry != empty { larger[find_slot(larger, entry >> fact_bits)] = entry }
  }

  @slots = larger
}

table facts_for(goal: Goal, is_reached: Bool) -> u64 {
  :at_least_a_draw | true  => not_loss
  :at_least_a_draw | false => not_draw | not_win
  :win             | true  => not_loss | not_draw
  :win             | false => not_win
}

inline fn has_facts(entry: u64, facts: u64) -> Bool { entry & facts == facts }

// Returns the slot that holds the key, or else the empty one where it belongs.
inline fn find_slot(slots: [u64], key: Key) -> Int {
  require slots.size > 0

  // The whole key is compared, so two positions never share an entry.
  claim 0 <= result < slots.size
  claim slots[result] == empty or slots[result] >> fact_bits == key

  var slot = home_slot(slots, key)
  while slots[slot] != empty and slots[slot] >> fact_bits != key {
    slot = (slot + 1) & (slots.size - 1)
  }

  slot
}

// The factor is 2^64 over the golden ratio.
inline fn home_slot(slots: [u64], key: Key) -> Int {
  require slots.size > 0

  factor = u64(0x9e37_79b9_7f4a_7c15)
  Int(((key *% factor) ^ key.mul_high(factor)) & u64(slots.size - 1))
}
