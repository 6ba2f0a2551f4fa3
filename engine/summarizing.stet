// Runs a program over a grid, a batch at a time, and keeps only the summary of its cells. The work
// is cut into jobs by the shapes alone, so a float's bits don't depend on the number of cores.

import parallel
import ./batches { Layout, Part }
import ./chunks { chunk_size }
import ./program { Program }
import ./running { Failure }
import ./slots { Slots }
import ./storing { Computed }
import ./tallies { Answer, Buffers, Request, Tally }
import ./totals { BadGroup }

const most_jobs = 256

// Where strips are cut into pieces, all of their tallies together have at most this many groups.
const piece_budget = 1 << 16

// A job can't stop at another's bad cell, and the grid's first cells may be spread over all of
// them. So a large grid has this many computed in advance, just to look for an error.
const early_cells = 16 * chunk_size

// That would slow a smaller grid too much, and it's soon finished anyway.
const large_grid = 16 * early_cells

pub type Trouble = in_cell(Failure) | in_group(BadGroup)

// Any cell's error comes before every group's.
fn earlier(a: Trouble?, b: Trouble?) -> Trouble? {
  claim (result == a or result == b) and is_no_later(result, a) and is_no_later(result, b)

  match (a, b) {
    (some(:in_cell(x)), some(:in_cell(y))) => if y.cell < x.cell { b } else { a }
    (some(:in_group(x)), some(:in_group(y))) => if y.group < x.group { b } else { a }
    (none, _) | (_, some(:in_cell(_))) => b
    else => a
  }
}

spec fn is_no_later(a: Trouble?, b: Trouble?) -> Bool {
  match b {
    none => true
    some(:in_cell(y)) => a is some(:in_cell(x)) and x.cell <= y.cell
    some(:in_group(y)) => a is some(:in_cell(_)) or (a is some(:in_group(x)) and x.group <= y.group)
  }
}

fn earliest(found: [Trouble?]) -> Trouble? {
  claim found.has(result) or result is none
  claim every trouble in found { is_no_later(result, trouble) }

  var first: Trouble? = none
  for trouble in found { first = earlier(first, trouble) }
  first
}

pub data Work { program: read Program, layout: Layout, request: Request }

// Returns the error to report, if there is one. `out` has a cell for each of the layout's groups.
pub fn Work.run<T: Answer>(self, edit out: [T], least_job_size: Size = chunk_size) -> Trouble? {
  if @layout.cell_count() >= large_grid and @program.may_fail() {
    @check_early_cells() catch failure { return :in_cell(failure) }
  }

  (strips, layers) = (@layout.strips, @layout.layers)
  job_count = (@layout.cell_count() / least_job_size).clamp(1, most_jobs)
  if job_count == 1 { return @run_strips(0, strips.part_count, edit out) }

  piece_count = pieces_per_strip(job_count, strips.part_count, layers.part_count, out.size)
  if piece_count > 1 { return @run_pieces(piece_count, edit out) }

  cuts = even_cuts(strips.part_count, min(job_count, strips.part_count))
  bounds = cuts.map(cut => if cut < strips.part_count { strips.part(cut).first } else { out.size })
  earliest(parallel.map_parts(edit out, bounds, (at, edit part) => {
    @run_strips(cuts[at], cuts[at + 1], edit part)
  }))
}

// Fails with the first of them that's bad, which is the first error of the whole summary.
fn Work.check_early_cells(self) fails Failure {
  parallel.each_index(early_cells / chunk_size, chunk => {
    var reader = @reader(chunk_size)
    (end, step) = ((chunk + 1) * chunk_size, @layout.largest_batch())
    for start in chunk * chunk_size..end by step {
      reader.compute(@program, start, min(step, end - start))
    }
  })
}

// If there are too few strips to keep the cores busy, each one's layers are shared out.
fn pieces_per_strip(
  job_count: Size,
  strip_count: Size,
  layer_count: Size,
  group_count: Size,
) -> Size {
  // That limits the memory for their tallies, and gives each of them a layer.
  claim result * strip_count <= job_count and result * group_count <= 65_536
  claim result <= layer_count

  min(min(job_count / strip_count, layer_count), piece_budget / group_count)
}

// Where each of `count` nearly equal parts of `0..total` starts, and then where the last one ends.
fn even_cuts(total: Size, count: Size) -> List<Size> {
  claim result.size == count + 1 and result[0] == 0 and result[count] == total
  claim every at in 0..count { result[at] <= result[at + 1] }

  List.filled_by(count + 1, at => total / count * at + min(at, total % count))
}

// Summarizes the strips `from..to`, whose groups are `out`.
fn Work.run_strips<T: Answer>(self, from: Size, to: Size, edit out: [T]) -> Trouble? {
  var reader = @reader(out.size * @layout.layers.item_count), tally = @tally()
  var found: Trouble? = none
  first_group = @layout.strips.part(from).first
  for number in from..to {
    strip = @layout.strips.part(number)

    // Strips can be interleaved in the grid, so a later one may have an earlier bad cell.
    if found is some(:in_cell(failure)) and failure.cell < strip.start { break }

    @add_layers(strip, 0, @layout.layers.part_count, edit reader, edit tally) catch failure {
      found = earlier(found, :in_cell(failure))
      continue
    }

    found = earlier(found, @write(strip, tally, edit out[strip.first - first_group..]))
  }

  found
}

type Piece = tallied(Tally) | failed(Failure)

fn Work.run_pieces<T: Answer>(self, per_strip: Size, edit out: [T]) -> Trouble? {
  cuts = even_cuts(@layout.layers.part_count, per_strip)
  job_count = @layout.strips.part_count * per_strip
  pieces = parallel.filled_by(job_count, job => {
    (strip, at) = (@layout.strips.part(job / per_strip), job % per_strip)
    var reader = @reader(@layout.cell_count() / job_count), tally = @tally()
    @add_layers(strip, cuts[at], cuts[at + 1], edit reader, edit tally) catch failure {
      return Piece.failed(failure)
    }

    Piece.tallied(tally)
  })

  var whole = @tally(), found: Trouble? = none
  for number in 0..@layout.strips.part_count {
    strip = @layout.strips.part(number)
    whole.reset(strip.size)
    for piece in pieces.chunk(number, per_strip) {
      match piece {
        :tallied(tally) => whole.join(tally)
        :failed(failure) => found = earlier(found, :in_cell(failure))
      }
    }

    found = earlier(found, @write(strip, whole, edit out[strip.first..]))
  }

  found
}

// What a core needs to compute batches, in any order.
type Reader { slots: Slots, buffers: Buffers }

// It's going to be given about `cell_count` cells.
fn Work.reader(self, cell_count: Size) -> Reader {
  size = @layout.largest_batch()
  buffers = Buffers(@program, size)
  Reader { slots: Slots(@program, 0, max(cell_count, size)), buffers }
}

// Computes the `size` cells from `start` on, into the start of the buffers.
fn Reader.compute(edit self, program: Program, start: Size, size: Size) fails Failure {
  @slots.seek(start)
  edit kept = @buffers.kept.cells.first_items(size)
  match edit @buffers.values {
    :booleans(room) => Bool.compute(program, start, edit @slots, edit room.cells[..size], edit kept)
    :integers(room) => Int.compute(program, start, edit @slots, edit room.cells[..size], edit kept)
    :floats(room) => F64.compute(program, start, edit @slots, edit room.cells[..size], edit kept)
  }
}

fn Work.tally(self) -> Tally { Tally(@request, @program.form, @layout.layers.item_count) }

// Replaces the tally with one of a strip's layers `from..to`.
fn Work.add_layers(self, strip: Part, from: Size, to: Size, edit reader: Reader, edit tally: Tally)
    fails Failure {
  tally.reset(strip.size)
  for layer in from..to {
    batch = @layout.batch(strip, layer)
    reader.compute(@program, batch.start, batch.size)
    tally.add(batch, edit reader.buffers)
  }
}

// Writes a strip's answers at the start of `out`.
fn Work.write<T: Answer>(self, strip: Part, tally: Tally, edit out: [T]) -> Trouble? {
  bad = try T.write(tally, @request, edit out[..strip.size])
  :in_group(BadGroup { ..bad, group: strip.first + bad.group })
}
