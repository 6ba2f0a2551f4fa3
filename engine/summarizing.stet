// Runs a program over a grid, a batch at a time, and keeps only the summary of its cells.

import ./batches { Layout, Part }
import ./program { Program }
import ./running { Failure }
import ./slots { Slots }
import ./tallies { Answer, Buffers, Request, Tally }
import ./totals { BadGroup }

pub type Trouble = in_cell(Failure) | in_group(BadGroup)

// Any cell's error comes before every group's.
fn earlier(a: Trouble?, b: Trouble?) -> Trouble? {
  match (a, b) {
    (some(:in_cell(x)), some(:in_cell(y))) => if y.cell < x.cell { b } else { a }
    (some(:in_group(x)), some(:in_group(y))) => if y.group < x.group { b } else { a }
    (none, _) | (_, some(:in_cell(_))) => b
    else => a
  }
}

// Returns the error to report, if there is one. `out` has a cell for each of the layout's groups.
pub fn run<T: Answer>(
  program: Program,
  layout: Layout,
  request: Request<T>,
  edit out: [T],
) -> Trouble? {
  var reader = Reader(
    program,
    layout,
    request.needs_filter(),
    layout.strips.item_count * layout.layers.item_count,
  )
  var tally = Tally(request, program.form, layout.layers.item_count), found: Trouble? = none
  for number in 0..layout.strips.part_count {
    strip = layout.strips.part(number)

    // Strips can be interleaved in the grid, so a later one may have an earlier bad cell.
    if found is some(:in_cell(failure)) and failure.cell < strip.start { break }

    reader.add_layers(strip, 0, layout.layers.part_count, edit tally) catch failure {
      found = earlier(found, :in_cell(failure))
      continue
    }

    if T.write(tally, request, edit out[strip.first..strip.first + strip.size]) is some(bad) {
      found = earlier(found, :in_group(BadGroup { ..bad, group: strip.first + bad.group }))
    }
  }

  found
}

// What a core needs to compute batches, in any order.
type Reader {
  program: read Program,
  layout: read Layout,
  slots: Slots,
  cells: Buffers,
  spare: Buffers,
}

// It's going to be given about `cell_count` cells.
fn Reader.new(program: Program, layout: Layout, needs_filter: Bool, cell_count: Size) -> Reader {
  size = layout.strips.offsets.size * layout.layers.offsets.size
  slots = Slots(program, 0, max(cell_count, size))
  cells = Buffers(program.form, needs_filter, size)
  Reader { program, layout, slots, cells, spare: cells }
}

// Replaces the tally with one of a strip's layers `from..to`.
fn Reader.add_layers(edit self, strip: Part, from: Size, to: Size, edit tally: Tally)
    fails Failure {
  tally.reset(strip.size)
  for layer in from..to {
    batch = @layout.batch(strip, layer)
    @slots.seek(batch.start)
    running.run_with(
      @program,
      batch.start,
      edit @slots,
      edit @cells.integers.first_items(batch.size),
      edit @cells.floats.first_items(batch.size),
      edit @cells.booleans.first_items(batch.size),
    )
    tally.add(batch, edit @cells, edit @spare)
  }
}
