import ./graph { Graph }
import ./inputs { Inputs }
import ./samples { apply, choose, compare, input, number }

fn ratio() -> Graph { apply(:divide, number(9), input("d")) }

fn is_guarded(formula: Graph) -> Bool {
  var inputs = Inputs()
  inputs.set("d", [2], [0, 1])
  inputs.set("other", [2], [0, 1])
  guarded_divisions(terms.bind(formula.nodes, inputs)).has(true)
}

test "a division is guarded on just the side where its divisor can't be 0" {
  (operation, n, is_zero_on_yes) = each(
    (Operation.equal, 0, true),
    (Operation.equal, 3, false),
    (Operation.not_equal, 0, false),
    (Operation.greater, 0, false),
    (Operation.greater, -1, true),
    (Operation.at_least, 0, true),
    (Operation.less, 0, false),
    (Operation.at_most, 0, true),
  )
  condition = compare(operation, input("d"), number(n))
  expect is_guarded(choose(condition, ratio(), number(1))) == not is_zero_on_yes
  expect is_guarded(choose(condition, number(1), ratio())) == is_zero_on_yes
}

test "a division is guarded by a comparison that has its number on the left" {
  expect is_guarded(choose(compare(:less, number(0), input("d")), ratio(), number(1)))
  expect not is_guarded(choose(compare(:less, number(-1), input("d")), ratio(), number(1)))
}

test "a division isn't guarded by a test of something else, or if it's also used without a test" {
  expect not is_guarded(choose(compare(:equal, input("other"), number(0)), number(1), ratio()))
  guarded = choose(compare(:equal, input("d"), number(0)), number(1), ratio())
  expect not is_guarded(apply(:add, guarded, ratio()))
  expect not is_guarded(apply(:add, ratio(), guarded))
}
