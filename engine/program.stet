// Runs a planned formula over its inputs, one block of cells at a time.

import ./condition_kernels
import ./faults { no_fault }
import ./float_kernels
import ./graph { Kind, Node, Operation, Scalar }
import ./inputs as named { Cells, Inputs }
import ./integer_kernels
import ./lanes { Lanes, transform }
import ./plan { Operands, Plan, Step }
import ./shapes
import ./stretch { Stretch }

// A few buffers of this many cells fit in the first-level cache, beside the inputs' own blocks.
pub const block_size = 256

// A core takes at least this many cells at a time, with buffers of its own. It's enough work that
// making them, or waking a thread, doesn't show.
pub const chunk_size = 1 << 16

// This many Ints fill a huge page. When several cores touch a new page at once, each of them clears
// it, so a large output is shared out in whole pages.
const page_size = 1 << 18

// How many cells ahead of the current block the inputs and the output are fetched.
const lead = 512

// Where a node's values are found.
type Place = scalar(Scalar) | integers([Int]) | floats([F64]) | buffer(Size)

// An input that has to be copied into a buffer for each block.
type Load { cells: Cells, stretch: Stretch }

pub type Program {
  nodes: [Node],
  pub readonly plan: Plan,
  // These have an item for each node.
  places: List<Place>,
  loads: List<Load?>,
  // The full-size inputs.
  streams: List<Cells>,
}

// The first cell whose result is a fault.
pub data Failure { cell: Size, fault: Int }

// The lists are only allocated when they're first needed. `faults` is stale unless `has_faults`.
type Buffer {
  integers: List<Int> = [],
  floats: List<F64> = [],
  faults: List<Int> = [],
  has_faults: Bool = false,
}

// The output's cells from `start` on, and the buffers that hold their values.
type Block { start: Size, size: Size, buffers: List<Buffer> }

// The inputs have to have been checked against the nodes and the shape.
pub fn Program.new(nodes: [Node], inputs: Inputs, shape: [Int]) -> Program {
  var ready = List<Place?>(), loads = List<Load?>.filled(nodes.size, none)
  var streams = List<Cells>()
  for index, node in nodes {
    match node.action {
      :constant(value) => ready.push(:scalar(value))
      :apply(_) => ready.push(none)
      :input(name) => {
        input = inputs.get(name) else panic("the inputs weren't checked")
        is_whole = shapes.cell_count(input.shape) == shapes.cell_count(shape)
        if is_whole { streams.push(input.cells) }
        ready.push(match input.cells {
          :one(value) => :scalar(value)
          :integers(cells) if is_whole => :integers(cells)
          :floats(cells) if is_whole => :floats(cells)
          else => none
        })

        if ready[index] is none {
          loads[index] = Load { cells: input.cells, stretch: Stretch(input.shape, shape) }
        }
      }
    }
  }

  plan = Plan(nodes.size, node => if ready[node] is none {
    Operands(nodes[node].operands)
  } else {
    none
  })

  for step in plan.steps { ready[step.node] = :buffer(step.buffer) }
  places = ready.map(place => place else panic("each node is ready or has a step"))
  Program { nodes, plan, places, loads, streams }
}

// A type that a formula's result can have.
pub trait Output: Plain {
  const blank: Self
  const bytes: Size
  store(program: Program, block: Block, edit out: [Self]) uses nothing
}

Int is Output {
  blank = 0
  bytes = 8
  fn store(program: Program, block: Block, edit out: [Int]) {
    copy_lanes(block.integers(program.result()), edit out)
  }
}

F64 is Output {
  blank = 0.0
  bytes = 8
  fn store(program: Program, block: Block, edit out: [F64]) {
    copy_lanes(block.floats(program.result()), edit out)
  }
}

Bool is Output {
  blank = false
  bytes = 1
  fn store(program: Program, block: Block, edit out: [Bool]) {
    narrow_lanes(block.integers(program.result()), edit out)
  }
}

simd fn narrow_lanes(values: Lanes<Int>, edit out: [Bool]) {
  _ = transform(values, edit out, n => (n != 0, 0))
}

inline fn copy_lanes<T: Plain>(values: Lanes<T>, edit out: [T]) {
  match values {
    :many(cells) => out.copy_from(cells)
    :one(value) => out.fill(value)
  }
}

pub fn Program.run<T: Output>(self, edit out: [T]) fails Failure {
  size = if out.size >= 16 * page_size { page_size } else { chunk_size }
  out.parallel_chunks(size, (start, edit chunk) => @run_chunk(start, edit chunk))
}

// `out` is the part of the output from the cell `start` on.
fn Program.run_chunk<T: Output>(self, start: Size, edit out: [T]) fails Failure {
  var block = Block { start: 0, size: 0, buffers: List.filled(@plan.buffer_count, Buffer {}) }
  share = block_size.ceil_div(max(@plan.steps.size, 1))
  for at in 0..out.size by block_size {
    block.start = start + at
    block.size = min(block_size, out.size - at)
    for index, step in @plan.steps {
      // A later block is fetched a share at a time, so that memory is busy while the steps run.
      from = at + lead + min(index * share, block_size)
      to = at + lead + min((index + 1) * share, block_size)
      for cells in @streams { cells.prefetch(start + from, start + to) }
      named.prefetch(out, T.bytes, from, to)
      @run_step(step, edit block)
    }

    if block.faults(@result()) is :many(found) {
      lane = found.find_where(fault => fault != no_fault) else panic("has_faults was set")
      fail Failure { cell: block.start + lane, fault: found[lane] }
    }

    T.store(self, block, edit out[at..at + block.size])
  }
}

fn Program.result(self) -> Place { @places[@places.size - 1] }

fn Program.operand(self, node: Node, at: Size) -> Place { @places[node.operands[at]] }

fn Program.run_step(self, step: Step, edit block: Block) {
  // The target is taken out, so that it can be written while the other buffers are read.
  var target = replace(edit block.buffers[step.buffer], Buffer {})
  target.has_faults = false
  node = @nodes[step.node]
  if @loads[step.node] is some(load) {
    target.load(load, block)
  } else if node.action is :apply(:choose) {
    target.choose(node.kind, @operand(node, 0), @operand(node, 1), @operand(node, 2), block)
  } else if node.action is :apply(operation) {
    // An operation with one operand is given it twice.
    (a, b) = (@operand(node, 0), @operand(node, node.operands.size - 1))
    if @nodes[node.operands[0]].kind is :float {
      target.apply_to_floats(operation, block.floats(a), block.floats(b), block)
    } else {
      target.apply_to_integers(operation, block.integers(a), block.integers(b), block)
    }

    for operand in reverse node.operands { target.inherit(block.faults(@places[operand])) }
  }

  block.buffers[step.buffer] = target
}

simd fn Buffer.load(edit self, load: Load, block: Block) {
  match load.cells {
    :integers(cells) => @gather_integers(load.stretch, cells, block, Int)
    :booleans(cells) => @gather_integers(load.stretch, cells, block, Int)
    :u8s(cells) => @gather_integers(load.stretch, cells, block, Int)
    :i8s(cells) => @gather_integers(load.stretch, cells, block, Int)
    :u16s(cells) => @gather_integers(load.stretch, cells, block, Int)
    :i16s(cells) => @gather_integers(load.stretch, cells, block, Int)
    :u32s(cells) => @gather_integers(load.stretch, cells, block, Int)
    :i32s(cells) => @gather_integers(load.stretch, cells, block, Int)
    :floats(cells) => @gather_floats(load.stretch, cells, block, F64)
    :f32s(cells) => @gather_floats(load.stretch, cells, block, F64)
    :one(_) => panic("a scalar is never loaded")
  }
}

inline fn Buffer.gather_integers<T: Plain>(
  edit self,
  stretch: Stretch,
  cells: [T],
  block: Block,
  widen: fn(T) -> Int,
) {
  stretch.gather(cells, block.start, edit room(edit @integers, block), widen)
}

inline fn Buffer.gather_floats<T: Plain>(
  edit self,
  stretch: Stretch,
  cells: [T],
  block: Block,
  widen: fn(T) -> F64,
) {
  stretch.gather(cells, block.start, edit room(edit @floats, block), widen)
}

fn Buffer.apply_to_integers(
  edit self,
  operation: Operation,
  a: Lanes<Int>,
  b: Lanes<Int>,
  block: Block,
) {
  if condition_kernels.is_comparison(operation) {
    condition_kernels.compare(operation, a, b, edit room(edit @integers, block))
  } else if operation is :to_float {
    float_kernels.to_float(a, edit room(edit @floats, block))
  } else if integer_kernels.compute(operation, a, b, edit room(edit @integers, block)) {
    @has_faults = integer_kernels.find_faults(operation, a, b, edit room(edit @faults, block))
  }
}

fn Buffer.apply_to_floats(
  edit self,
  operation: Operation,
  a: Lanes<F64>,
  b: Lanes<F64>,
  block: Block,
) {
  if condition_kernels.is_comparison(operation) {
    condition_kernels.compare(operation, a, b, edit room(edit @integers, block))
  } else if operation is :to_integer {
    @has_faults = float_kernels.to_integer(a, edit room(edit @integers, block))
    if @has_faults {
      float_kernels.find_conversion_faults(a, edit room(edit @faults, block))
    }
  } else if float_kernels.compute(operation, a, b, edit room(edit @floats, block)) {
    answers = @floats[..block.size]
    @has_faults =
      float_kernels.find_faults(operation, a, b, answers, edit room(edit @faults, block))
  }
}

fn Buffer.choose(edit self, kind: Kind, condition: Place, yes: Place, no: Place, block: Block) {
  tests = block.integers(condition)
  if kind is :float {
    edit out = room(edit @floats, block)
    condition_kernels.choose(tests, block.floats(yes), block.floats(no), edit out)
  } else {
    edit out = room(edit @integers, block)
    condition_kernels.choose(tests, block.integers(yes), block.integers(no), edit out)
  }

  (yes_faults, no_faults) = (block.faults(yes), block.faults(no))
  if yes_faults is :many(_) or no_faults is :many(_) {
    @has_faults =
      condition_kernels.choose_faults(tests, yes_faults, no_faults, edit room(edit @faults, block))
  }

  @inherit(block.faults(condition))
}

// An operand's faults replace the buffer's own, as a plain evaluation would have met them first.
simd fn Buffer.inherit(edit self, earlier: Lanes<Int>) {
  :many(found) = earlier else return
  @faults.grow_to(found.size, no_fault)
  edit own = @faults[..found.size]
  if @has_faults {
    for i in 0..found.size {
      own[i] = if found[i] != no_fault { found[i] } else { own[i] }
    }
  } else {
    own.copy_from(found)
  }

  @has_faults = true
}

// Returns the part of a buffer's list that this block uses.
fn room<T: Addable>(edit list: List<T>, block: Block) -> edit [T] {
  list.grow_to(block.size, 0)
  list[..block.size]
}

fn Block.integers(self, place: Place) -> Lanes<Int> {
  match place {
    :scalar(:integer(n)) => :one(n)
    :integers(cells) => :many(cells[@start..@start + @size])
    :buffer(index) => :many(@buffers[index].integers[..@size])
    else => panic("a float was used as an integer")
  }
}

fn Block.floats(self, place: Place) -> Lanes<F64> {
  match place {
    :scalar(:float_bits(bits)) => :one(F64.from_bits(bits))
    :floats(cells) => :many(cells[@start..@start + @size])
    :buffer(index) => :many(@buffers[index].floats[..@size])
    else => panic("an integer was used as a float")
  }
}

fn Block.faults(self, place: Place) -> Lanes<Int> {
  if place is :buffer(index) and @buffers[index].has_faults {
    :many(@buffers[index].faults[..@size])
  } else {
    :one(no_fault)
  }
}
