// Cuts a summary's grid into batches. A batch is a few thousand cells that lie together, and has as
// many of them from each of its groups. It takes the whole of the innermost axes, some indexes of
// the next, and one index of each of the rest.
//
// A strip is a run of the result's groups. Its layers are the batches that have its cells, in the
// grid's order. So a strip can be summarized from start to finish in a fixed amount of memory.

pub const batch_size = 4096

// A batch takes `step` indexes of the axis, or else those that are left. Each is `stride` cells on.
data Axis { extent: Size where it > 0, step: Size where it > 0, stride: Size }

// Either the axes that the result keeps, whose parts are the strips, or those that are summarized,
// whose parts are the layers. An item is a position along just those axes.
pub type Side {
  // These go from the innermost outward.
  axes: List<Axis> = [],
  // How far into a batch each of a part's items is. A short part has just the first of them.
  pub readonly offsets: List<u16> = [0],
  // This many neighboring items are neighbors in the grid too. It's 1 for one side or the other.
  run: Size = 1,
  pub readonly part_count: Size = 1,
  pub readonly item_count: Size = 1,
}

// The `size` items from `first` on, in row-major order. The first is `start` cells into the grid.
pub data Part { first: Size, size: Size, start: Size }

pub data Layout { strips: Side, layers: Side }

// A batch's offsets along one side. They come in runs of this many neighboring cells.
pub data Line { offsets: [u16], run: Size }

// The `size` cells from `start` on. Each is at a group's offset plus a member's.
pub data Batch { start: Size, size: Size, groups: Line, members: Line }

// The grid has to have a cell. The result's extent is 1 along each axis that's summarized.
pub fn Layout.new(grid: [Int], result_shape: [Int], most_cells: Size = batch_size) -> Layout {
  require 0 < most_cells <= batch_size

  // No batch has more than this, whatever the shapes are.
  claim result.strips.offsets.size * result.layers.offsets.size <= 4096

  var strips = Side {}, layers = Side {}, stride: Size = 1
  for at, extent in reverse grid {
    invariant strips.offsets.size * layers.offsets.size <= min(stride, most_cells)

    if extent == 1 { continue }

    step = step_along(extent, stride, most_cells)
    spec cells = strips.offsets.size * layers.offsets.size
    prove cells * step <= stride * step and cells * step <= min(stride * extent, most_cells)

    edit side = if result_shape[at] == 1 { layers } else { strips }
    side.add(Axis { extent, step, stride })
    stride *= extent
  }

  Layout { strips, layers }
}

// How many of an axis's indexes a batch takes. The steps are evened out, so that the last batch
// along it is seldom a tiny one.
fn step_along(extent: Size, stride: Size, most_cells: Size) -> Size {
  claim 1 <= result <= extent and (result == 1 or result * stride <= most_cells)

  most = max(most_cells / stride, 1)
  extent.ceil_div(extent.ceil_div(most))
}

fn Side.add(edit self, outer: Axis) {
  claim @offsets.size == old @offsets.size * outer.step

  inner_count = @offsets.size
  @offsets.grow_to(inner_count * outer.step, 0)
  for at in inner_count..@offsets.size {
    @offsets[at] = @offsets[at - inner_count] + u16(outer.stride)
  }

  if outer.stride == @run { @run *= outer.step }
  @axes.push(outer)
  @part_count *= outer.extent.ceil_div(outer.step)
  @item_count *= outer.extent
}

pub fn Side.part(self, number: Size) -> Part {
  var part = Part { first: 0, size: 1, start: 0 }, rest = number, within = 1
  for axis in @axes {
    steps = axis.extent.ceil_div(axis.step)
    index = rest % steps * axis.step
    part.first += index * within
    part.size *= min(axis.step, axis.extent - index)
    part.start += index * axis.stride
    (rest, within) = (rest / steps, within * axis.extent)
  }

  part
}

pub fn Layout.cell_count(self) -> Size { @strips.item_count * @layers.item_count }

pub fn Layout.largest_batch(self) -> Size { @strips.offsets.size * @layers.offsets.size }

pub fn Layout.batch(self, strip: Part, layer_number: Size) -> Batch {
  layer = @layers.part(layer_number)
  Batch {
    start: strip.start + layer.start,
    size: strip.size * layer.size,
    groups: @strips.line(strip),
    members: @layers.line(layer),
  }
}

fn Side.line(self, part: Part) -> Line {
  Line { offsets: @offsets[..part.size], run: min(@run, part.size) }
}
