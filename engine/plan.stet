// Chooses the order in which a formula's nodes are computed, and the buffer that each goes in.

// The indexes of up to three earlier nodes. They aren't a List, since a small grid would then spend
// more time allocating than computing.
pub type Operands { indexes: [Size; 3], count: Size } where count <= 3

pub inline fn Operands.new(indexes: [Size]) -> Operands {
  // Filling them in one at a time would stall the copy that usually follows.
  match indexes {
    [] => Operands { indexes: [0, 0, 0], count: 0 }
    [a] => Operands { indexes: [a, 0, 0], count: 1 }
    [a, b] => Operands { indexes: [a, b, 0], count: 2 }
    [a, b, c] => Operands { indexes: [a, b, c], count: 3 }
    else => panic("no operation has more than three operands")
  }
}

pub inline fn Operands.all(self) -> [Size] { @indexes[..@count] }

pub inline fn Operands.reversed(self) -> Operands {
  match @all() {
    [a, b] => Operands([b, a])
    [a, b, c] => Operands([c, b, a])
    else => self
  }
}

pub inline fn Operands.map(self, f: fn(Size) -> Size) -> Operands {
  var mapped = self
  for at in 0..@count { mapped.indexes[at] = f(@indexes[at]) }
  mapped
}

// A step's buffer is never one of its operands', so a kernel can read them again after it writes.
pub data Step { node: Size, buffer: Size }
pub data Plan { steps: List<Step>, buffer_count: Size }

type Entry {
  operands: Operands,
  // How many buffers the node would take if nothing were shared (its Sethi-Ullman number).
  need: Size,
  is_done: Bool,
  // The index of the last step that reads it.
  last_read: Size = 0,
  buffer: Size? = none,
}

// The last node is the result, and a node that it doesn't depend on gets no step. `operands_of`
// returns none for a leaf that's read where it lies, and so needs no step or buffer.
pub fn Plan.new(node_count: Size, operands_of: fn(Size) -> Operands?) -> Plan {
  require node_count > 0

  // No node is computed twice, and the result is computed last.
  claim has_no_repeats(result.steps)
  claim operands_of(node_count - 1) is none or result.steps.last()?.node == node_count - 1

  // An operand is computed before it's read, and its buffer isn't written again until after that.
  claim every at, step in result.steps {
    operands_of(step.node) is some(operands) and every operand in operands.all() {
      operands_of(operand) is none or is_intact(result.steps, operand, at)
    }
  }

  var entries = List<Entry>()
  entries.reserve(node_count)
  for node in 0..node_count {
    invariant entries.size == node and are_ready(entries)
    invariant every at, entry in entries {
      entry.buffer is none and operands_of(at) == if entry.is_done { none } else { entry.operands }
    }

    entries.push(
      if operands_of(node) is some(operands) {
        Entry { operands, need: buffer_need(operands, entries), is_done: false }
      } else {
        Entry { operands: Operands([]), need: 0, is_done: true }
      }
    )
  }

  var steps = order(edit entries)
  buffer_count = choose_buffers(edit steps, edit entries)
  Plan { steps, buffer_count }
}

spec fn has_no_repeats(steps: [Step]) -> Bool {
  every later in 0..steps.size {
    every at in 0..later { steps[at].node != steps[later].node }
  }
}

spec fn is_intact(steps: [Step], node: Size, reader: Size) -> Bool {
  reader < steps.size and any writer in 0..reader {
    steps[writer].node == node
      and every at in writer + 1..=reader { steps[at].buffer != steps[writer].buffer }
  }
}

spec fn are_ready(entries: [Entry]) -> Bool {
  every node, entry in entries {
    (entry.is_done or entry.need > 0) and every operand in entry.operands.all() { operand < node }
  }
}

// None of the first `count` steps takes the buffer of a node that's still to be read.
spec fn spares_unread(steps: [Step], entries: [Entry], count: Size) -> Bool {
  count <= steps.size and every later in 0..count {
    every at in 0..later {
      if entries.get(steps[at].node) is some(entry) and later <= entry.last_read {
        steps[at].buffer != steps[later].buffer
      }
    }
  }
}

// No buffer is held by two nodes, is free twice, or is both held and free.
spec fn are_apart(entries: [Entry], free: [Size], buffer_count: Int) -> Bool {
  (every at, buffer in free {
    buffer < buffer_count and every earlier in 0..at { free[earlier] != buffer }
  })
    and every node, entry in entries {
      if entry.buffer is some(buffer) {
        buffer < buffer_count
          and not free.has(buffer)
          and every earlier in 0..node { entries[earlier].buffer != buffer }
      }
    }
}

// Gives each step a buffer, and returns how many there are.
fn choose_buffers(edit steps: [Step], edit entries: [Entry]) -> Size {
  proved require has_no_repeats(steps), every entry in entries { entry.buffer is none }
  claim every at, step in steps { step.node == (old steps)[at].node }
  claim spares_unread(steps, old entries, steps.size)

  var buffer_count: Size = 0, free = List<Size>()
  for at in 0..steps.size {
    invariant are_apart(entries, free, buffer_count) and are_held(steps, entries, at)

    // So a buffer that's free or new is never one that's still to be read.
    invariant spares_unread(steps, old entries, at)

    // The buffer that was freed last is the likeliest to be in the cache.
    buffer = free.pop() else buffer_count
    buffer_count = max(buffer_count, buffer + 1)
    steps[at].buffer = buffer
    entries[steps[at].node].buffer = buffer
    operands = entries[steps[at].node].operands
    for operand in operands.all() {
      invariant are_apart(entries, free, buffer_count) and are_held(steps, entries, at + 1)

      edit entry = entries[operand]
      if entry.last_read == at and entry.buffer.take() is some(finished) { free.push(finished) }
    }
  }

  buffer_count
}

// After `count` steps, each of their nodes that's still to be read holds its buffer.
spec fn are_held(steps: [Step], entries: [Entry], count: Int) -> Bool {
  every at, step in steps {
    if at < count and entries.get(step.node) is some(entry) and count <= entry.last_read {
      entry.buffer == step.buffer
    }
  }
}

// Each step's operands are leaves or have earlier steps, and know that it reads them. `given` has
// the entries from before any step was planned.
spec fn follows_operands(steps: [Step], given: [Entry], entries: [Entry]) -> Bool {
  entries.size == given.size and every at, step in steps {
    step.node < given.size
      and not given[step.node].is_done
      and entries[step.node].is_done
      and every operand in given[step.node].operands.all() {
        operand < given.size
          and at <= entries[operand].last_read
          and (given[operand].is_done or any earlier in 0..at { steps[earlier].node == operand })
      }
  }
}

// Puts each node after its operands, starting with the operand that needs the most buffers, so that
// few results are kept waiting. It keeps its own stack, since a formula can be of any depth. It
// also notes each node's last read, and leaves the steps' buffers to be chosen.
fn order(edit entries: [Entry]) -> List<Step> {
  proved require are_ready(entries)
  claim has_no_repeats(result) and follows_operands(result, old entries, entries)
  claim (old entries)[entries.size - 1].is_done or result.last()?.node == entries.size - 1
  claim every at, entry in entries { entry.buffer == (old entries)[at].buffer }

  var steps = List<Step>(), stack = List<Size>()
  steps.reserve(entries.size)
  if not entries[entries.size - 1].is_done { stack.push(entries.size - 1) }
  while stack.last() is some(node) {
    invariant every at, entry in entries {
      given = (old entries)[at]
      entry == Entry { ..given, is_done: entry.is_done, last_read: entry.last_read }
        and entry.is_done == (given.is_done or any step in steps { step.node == at })
    }

    invariant every at, each_node in stack {
      each_node < entries.size
        and not entries[each_node].is_done
        and every below in 0..at { stack[below] > each_node }
    }

    invariant (old entries)[entries.size - 1].is_done
      or (stack.first() else steps.last()?.node) == entries.size - 1

    operands = entries[node].operands
    var next: Size? = none, most = 0
    for operand in operands.all() {
      if not entries[operand].is_done and entries[operand].need > most {
        (next, most) = (operand, entries[operand].need)
      }
    }

    if next is some(waiting) {
      stack.push(waiting)
    } else {
      steps.push(Step { node, buffer: 0 })
      entries[node].is_done = true
      for operand in operands.all() { entries[operand].last_read = steps.size - 1 }
      _ = stack.pop()
    }
  }

  steps
}

// An operand is computed while the results of those that need more are held. Then all of them are
// held, beside the node's own result.
fn buffer_need(operands: Operands, entries: [Entry]) -> Size {
  claim result > 0 and every operand in operands.all() { operand < entries.size }

  var need = 0, held = 0
  for operand in operands.all() {
    own = entries[operand].need
    if own == 0 { continue }
    held += 1
    need = max(need, own + operands.all().count(other => entries[other].need >= own) - 1)
  }

  max(need, held + 1)
}
