// Finds the divisions that a condition protects, as in `choose(d == 0, 0, n / d)`. A block where
// such a divisor is 0 needn't be run again carefully, since the fault could never be reported.

import ./graph { Operation }
import ./terms { Term }

// What's known about the cells where a term's value is used. `nonzero` has the index of a term.
type Guard = unused | unguarded | nonzero(Size)

// Says for each term whether it's an integer division that's only used where its divisor isn't 0.
pub fn guarded_divisions(terms: [Term]) -> List<Bool> {
  var guards = List.filled(terms.size, Guard.unused)
  guards[terms.size - 1] = :unguarded
  for at, term in reverse terms {
    operands = term.operands.all()
    for place, operand in operands {
      var guard = guards[at]
      if term.action is :apply(:choose) and place > 0 {
        if nonzero_where(terms, operands[0], place == 1) is some(tested) {
          guard = :nonzero(tested)
        }
      }

      guards[operand] = if guards[operand] is :unused or guards[operand] == guard {
        guard
      } else {
        :unguarded
      }
    }
  }

  List.filled_by(terms.size, at => {
    terms[at].action is :apply(:divide | :remainder)
      and guards[at] == :nonzero(terms[at].operands.all()[1])
  })
}

// Returns an integer term that can't be 0 where the condition has this truth.
fn nonzero_where(terms: [Term], condition: Size, truth: Bool) -> Size? {
  :apply(operation) = terms[condition].action else return none
  [left, right] = terms[condition].operands.all() else return none
  if terms[left].kind is not :integer { return none }

  if terms[right].integer() is some(n) and holds(operation, 0, n) != truth { return left }
  if terms[left].integer() is some(n) and holds(operation, n, 0) != truth { return right }
  none
}

fn holds(comparison: Operation, a: Int, b: Int) -> Bool {
  match comparison {
    :less => a < b
    :at_most => a <= b
    :greater => a > b
    :at_least => a >= b
    :equal => a == b
    :not_equal => a != b
    else => panic("{comparison} isn't a comparison")
  }
}
