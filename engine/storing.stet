// Runs a program into an array of the type that it computes.

import ./program { Program }
import ./running { Failure }
import ./slots { Slots }
import ./streams

// A type that a program's result can have.
pub trait Computed: Plain {
  const zero: Self

  // Computes the cells from `start` on, which is where the slots have to be. `kept` is given the
  // filter, if the program gives one, and has to be as long as `out` then.
  compute(program: Program, start: Size, edit slots: Slots, edit out: [Self], edit kept: [Bool])
    fails Failure uses nothing
}

pub Int is Computed {
  zero = 0
  fn compute(program: Program, start: Size, edit slots: Slots, edit out: [Int], edit kept: [Bool])
      fails Failure {
    var floats = List<F64>(), booleans = List<Bool>()
    run_into(program, start, edit slots, edit out, edit floats, edit booleans, edit kept)
  }
}

pub F64 is Computed {
  zero = 0.0
  fn compute(program: Program, start: Size, edit slots: Slots, edit out: [F64], edit kept: [Bool])
      fails Failure {
    var integers = List<Int>(), booleans = List<Bool>()
    run_into(program, start, edit slots, edit integers, edit out, edit booleans, edit kept)
  }
}

pub Bool is Computed {
  zero = false
  fn compute(program: Program, start: Size, edit slots: Slots, edit out: [Bool], edit kept: [Bool])
      fails Failure {
    var integers = List<Int>(), floats = List<F64>()
    run_into(program, start, edit slots, edit integers, edit floats, edit out, edit kept)
  }
}

// As `compute`, for a program that only gives values.
pub fn compute<T: Computed>(program: Program, start: Size, edit slots: Slots, edit out: [T])
    fails Failure {
  var kept = List<Bool>()
  T.compute(program, start, edit slots, edit out, edit kept)
}

// Of the first three arrays, only the one for the program's form has any cells. A generic function
// would be plainer, but its three copies of the loop over the blocks nearly double the time that a
// build takes, and add 1.8 MB to it.
fn run_into(
  program: Program,
  start: Size,
  edit slots: Slots,
  edit integers: [Int],
  edit floats: [F64],
  edit booleans: [Bool],
  edit kept: [Bool],
) fails Failure {
  size = integers.size + floats.size + booleans.size
  running.run(program, start, size, edit slots, (machine, at) => {
    match program.form {
      :boolean => streams.store(machine.booleans, 1, at, edit booleans, cell => cell)
      :narrow => streams.store(machine.narrows, 8, at, edit integers, Int)
      :wide => streams.store(machine.wides, 8, at, edit integers, Int)
      :float => streams.store(machine.floats, 8, at, edit floats, F64)
    }

    if program.gives is :values_and_filter {
      streams.store(machine.booleans, 1, at, edit kept, cell => cell)
    }
  })
}
