// Why a term's guard holds wherever it's reached: the result has none, and any other term is
// reached from a later one, whose guard was passed down to it.

part of guards

spec fn is_kept(guard: Guard, cell: [Visit]) -> Bool {
  match guard {
    :unused => false
    :unguarded => true
    :nonzero(term) => is_nonzero(cell, term)
  }
}

// The guards of the user's first `count` operands say no more than is known where it uses them.
spec fn is_passed_down(terms: [Term], guards: [Guard], user: Int, count: Int) -> Bool {
  require 0 <= user < terms.size, guards.size == terms.size

  every place, operand in terms[user].operands.all() {
    if place < count and guards.get(operand) is some(guard) {
      guard is :unguarded
        or guards[user] is :unused
        or guard == guards[user]
        or (guard is :nonzero(tested)
          and place > 0
          and terms[user].action is :apply(:choose)
          and rules_out_zero(terms, terms[user].operands.all()[0], place == 1, tested))
    }
  }
}

spec fn rules_out_zero(terms: [Term], condition: Int, truth: Bool, tested: Int) -> Bool {
  opaque

  every cell: List<Visit> {
    if is_evaluation(terms, cell) and value_of(cell, condition) == Int(truth) {
      is_nonzero(cell, tested)
    }
  }
}

proof fn guards_are_kept(terms: [Term], guards: [Guard], cell: List<Visit>, first: Int) {
  require 0 <= first < terms.size, guards.size == terms.size, guards.last() == :unguarded
  require is_ordered(terms), is_evaluation(terms, cell)
  require every user in 0..terms.size { is_passed_down(terms, guards, user, 3) }
  claim every at in first..terms.size {
    if cell[at].is_reached { is_kept(guards[at], cell) }
  }

  decreases terms.size - first

  if first < terms.size - 1 { guards_are_kept(terms, guards, cell, first + 1) }
}
