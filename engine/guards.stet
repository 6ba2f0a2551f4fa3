// Finds the divisions that a condition protects, as in `choose(d == 0, 0, n / d)`. A block where
// such a divisor is 0 needn't be run again carefully, since the fault could never be reported.

part proofs/guards

import ./graph { Operation }
import ./terms { Term, is_ordered }

// What's known about the cells where a term's value is used. `nonzero` has the index of a term.
type Guard = unused | unguarded | nonzero(Size)

// Says for each term whether it's an integer division that's only used where its divisor isn't 0.
pub fn guarded_divisions(terms: [Term]) -> List<Bool> {
  // A plain evaluation never reaches a guarded division with a divisor of 0.
  claim every cell: List<Visit> {
    every at in 0..terms.size {
      if is_ordered(terms) and is_evaluation(terms, cell) and result[at] and cell[at].is_reached {
        is_nonzero(cell, terms[at].operands.all()[1])
      }
    }
  }

  guards = guards_of(terms)
  prove every cell: List<Visit> {
    if is_ordered(terms) and is_evaluation(terms, cell) {
      every at in 0..terms.size {
        if cell[at].is_reached { is_kept(guards[at], cell) }
      }
    }
  } by {
    guards_are_kept(terms, guards, cell, 0)
  }

  List.filled_by(terms.size, at => {
    terms[at].action is :apply(:divide | :remainder)
      and guards[at] == :nonzero(terms[at].operands.all()[1])
  })
}

fn guards_of(terms: [Term]) -> List<Guard> {
  claim result.size == terms.size and result.last() == :unguarded
  claim if is_ordered(terms) {
    every user in 0..terms.size { is_passed_down(terms, result, user, 3) }
  }

  var guards = List.filled(terms.size, Guard.unused)
  guards[terms.size - 1] = :unguarded
  for at, term in reverse terms {
    // Only later terms use a term, so its guard is final by the time that it's passed down.
    invariant if is_ordered(terms) {
      every user in at..terms.size { is_passed_down(terms, guards, user, 3) }
    }

    for place, operand in term.operands.all() {
      invariant if is_ordered(terms) {
        every user in at + 1..terms.size { is_passed_down(terms, guards, user, 3) }
      }

      invariant if is_ordered(terms) { is_passed_down(terms, guards, at, place) }

      guard = guard_for_operand(terms, at, place, guards[at])
      guards[operand] = if guards[operand] is :unused or guards[operand] == guard {
        guard
      } else {
        :unguarded
      }
    }
  }

  guards
}

// What's known where a term uses one of its operands, given the term's own guard.
fn guard_for_operand(terms: [Term], user: Size, place: Size, own: Guard) -> Guard {
  if terms[user].action is not :apply(:choose) or place == 0 { return own }
  tested = nonzero_where(terms, terms[user].operands.all()[0], place == 1) else return own
  :nonzero(tested)
}

// Returns an integer term that can't be 0 where the condition has this truth.
fn nonzero_where(terms: [Term], condition: Size, truth: Bool) -> Size? {
  claim if result is some(tested) { rules_out_zero(terms, condition, truth, tested) }

  :apply(operation) = terms[condition].action else return none
  [left, right] = terms[condition].operands.all() else return none
  if terms[left].kind is not :integer { return none }

  if terms[right].integer() is some(n) and holds(operation, 0, n) != truth { return left }
  if terms[left].integer() is some(n) and holds(operation, n, 0) != truth { return right }
  none
}

fn holds(comparison: Operation, a: Int, b: Int) -> Bool {
  match comparison {
    :less => a < b
    :at_most => a <= b
    :greater => a > b
    :at_least => a >= b
    :equal => a == b
    :not_equal => a != b
    else => panic("{comparison} isn't a comparison")
  }
}

// What a plain evaluation of one cell does with a term. It has no value if it fails, and a boolean
// is 0 or 1.
data Visit { is_reached: Bool, value: Int? }

spec fn value_of(cell: [Visit], term: Int) -> Int? { (try cell.get(term)).value }
spec fn is_nonzero(cell: [Visit], term: Int) -> Bool { value_of(cell, term) != 0 }

// Only numbers, comparisons of integers and choices are given a meaning. Any other term may have
// any value.
spec fn is_evaluation(terms: [Term], cell: [Visit]) -> Bool {
  cell.size == terms.size
    and every at in 0..terms.size { has_right_value(terms, cell, at) }
    and every at in 0..terms.size - 1 {
      if cell[at].is_reached {
        any user in 0..terms.size {
          any place, operand in terms[user].operands.all() {
            operand == at and reaches(terms[user], cell[user], place, cell)
          }
        }
      }
    }
}

spec fn reaches(user: Term, visit: Visit, place: Int, cell: [Visit]) -> Bool {
  condition = user.operands.all().first() else return false
  visit.is_reached
    and (user.action is not :apply(:choose)
      or place == 0
      or value_of(cell, condition) == Int(place == 1))
}

spec fn has_right_value(terms: [Term], cell: [Visit], at: Int) -> Bool {
  require 0 <= at < terms.size

  if terms[at].integer() is some(n) { return value_of(cell, at) == n }

  :apply(operation) = terms[at].action else return true
  [left, right] = terms[at].operands.all() else return true
  if terms.get(left)?.kind != :integer { return true }

  value = value_of(cell, at) else return true
  a = value_of(cell, left) else return false
  b = value_of(cell, right) else return false
  match operation {
    :less => value == Int(a < b)
    :at_most => value == Int(a <= b)
    :greater => value == Int(a > b)
    :at_least => value == Int(a >= b)
    :equal => value == Int(a == b)
    :not_equal => value == Int(a != b)
    else => true
  }
}
