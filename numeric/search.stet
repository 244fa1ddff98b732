// Finds the tops of a function. Climbing from a grid of samples could miss one, so this starts with
// the whole sphere, and cuts it into smaller and smaller cells. It only drops a cell when the
// function's series shows that there's no top in it, or none that's high enough.

import vectors { Vec3 }
import ./atlas { Square }
import ./patch { Half, Patch, Sizes }
import ./polynomial { Polynomial, term_count, variation }
import ./strip { Strip }
import ./terrain { Terrain }

// A search tells heights apart to this share of a typical one. A cure needs about a hundredth of
// the billionth that's promised, where the function dips only that far.
const precision_share = 1e-11

// A slope or a curve of this share of the precision could be an error in a series.
const slack_share = 1.0 / 16.0

// On some line through it, heights are within `spread` of its own for `length` radians.
pub data Top { direction: Vec3<F64>, height: F64, spread: F64 = 0.0, length: F64 = 0.0 }

pub fn highest(terrain: Terrain) -> Top {
  // Any direction that isn't below the mean will beat this.
  var best = Top { direction: Vec3 { x: 0.0, y: 0.0, z: 1.0 }, height: 0.0 }
  precision = precision_share * terrain.typical_height()
  each_cell(terrain, (square, cell, edit parts) => {
    sizes = Sizes.of(cell.series)
    if patch.ceiling(cell.series, sizes) < best.height { return }
    if cell.series[0][0] > best.height { best = cell.top_at(square, 0.0, 0.0) }
    cell.examine(square, sizes, precision, edit parts, top => {
      if top.height > best.height { best = top }
    })
  })

  best
}

// Every peak is among these, perhaps more than once. So are many places on each level ridge,
// shoulder or plain.
pub fn tops(terrain: Terrain) -> List<Top> {
  var found = List<Top>()
  precision = precision_share * terrain.typical_height()
  each_cell(terrain, (square, cell, edit parts) => {
    cell.examine(square, Sizes.of(cell.series), precision, edit parts, top => found.push(top))
  })

  found
}

// The same for the places that are lower than all around.
pub fn bottoms(terrain: Terrain) -> List<Top> {
  var found = tops(terrain.upside_down())
  for edit bottom in found { bottom.height = -bottom.height }
  found
}

// Visits each square as a cell, and then any parts that `visit` adds to the list.
inline fn each_cell(terrain: Terrain, visit: fn(Square, Cell, edit List<Cell>)) {
  var cells = List<Cell>()
  atlas.each_square(terrain.highest_band, terrain.weights, (square, series) => {
    cells.push(Cell { series })
    while cells.pop() is some(cell) { visit(square, cell, edit cells) }
  })
}

// A part of a square. Its own s and t run from -1 to 1, and the other fields say where that is.
type Cell {
  series: Patch,
  s_middle: F64 = 0.0,
  s_scale: F64 = 1.0,
  t_middle: Polynomial = polynomial.zero,  // Only a strip's depends on s.
  t_scale: F64 = 1.0,
  is_strip: Bool = false,
  is_swapped: Bool = false,  // Whether its s is the square's t.
}

fn Cell.direction_at(self, square: Square, s: F64, t: F64) -> Vec3<F64> {
  (along, across) = (@s_middle + s * @s_scale, polynomial.value_at(@t_middle, s) + t * @t_scale)
  if @is_swapped { square.direction_at(across, along) } else { square.direction_at(along, across) }
}

fn Cell.top_at(self, square: Square, s: F64, t: F64) -> Top {
  (direction, line) = (@direction_at(square, s, t), patch.line_at(@series, t))
  far_end = @direction_at(square, if s > 0.0 { -1.0 } else { 1.0 }, t)
  Top {
    direction,
    height: polynomial.value_at(line, s),
    spread: 2.0 * variation(line),
    length: (far_end - direction).length(),
  }
}

// Either finds the cell's tops, or adds the parts of it that need a closer look.
inline fn Cell.examine(
  self,
  square: Square,
  sizes: Sizes,
  precision: F64,
  edit parts: List<Cell>,
  found: fn(Top),
) {
  slack = slack_share * precision
  if patch.has_no_top(@series, sizes, slack) { return }

  // Once a cell is level in t, every line along s has much the same slope, and so the same tops.
  if variation(sizes.in_t) <= precision {
    for s in polynomial.tops(@series[0], F64(term_count) * precision) {
      found(@top_at(square, s, polynomial.highest_place(patch.line_across(@series, s))))
    }
  } else if not @is_strip and variation(sizes.in_s) > variation(sizes.in_t) {
    @swapped().narrow(sizes.in_s, slack, edit parts)
  } else {
    @narrow(sizes.in_t, slack, edit parts)
  }
}

fn Cell.swapped(self) -> Cell {
  var t_middle = polynomial.zero
  t_middle[0] = @s_middle
  Cell {
    series: patch.transposed(@series),
    s_middle: @t_middle[0],
    s_scale: @t_scale,
    t_middle,
    t_scale: @s_scale,
    is_swapped: not @is_swapped,
  }
}

fn Cell.narrow(self, sizes_in_t: Polynomial, slack: F64, edit parts: List<Cell>) {
  // A strip can reach beyond its cell, so that has to be small enough for the series to hold there.
  if @t_scale * (strip.reach - 1.0) <= atlas.margin
      and Strip.of(@series, sizes_in_t, slack) is some(narrow) {
    if not narrow.is_outside() { parts.push(@within(narrow)) }
    return
  }

  is_even_along_s = @is_strip and patch.is_even_along_s(@series)
  for t_half in Half.all {
    half = @half_in_t(t_half)
    if is_even_along_s {
      parts.push(half)
    } else {
      for s_half in Half.all { parts.push(half.half_in_s(s_half)) }
    }
  }
}

fn Cell.within(self, narrow: Strip) -> Cell {
  Cell {
    ..self,
    series: narrow.series,
    t_middle: polynomial.combination([1.0, @t_scale], [@t_middle, narrow.middle]),
    t_scale: @t_scale * narrow.half_width,
    is_strip: true,
  }
}

fn Cell.half_in_s(self, half: Half) -> Cell {
  Cell {
    ..self,
    series: patch.half_in_s(@series, half),
    s_middle: @s_middle + half.side * @s_scale / 2.0,
    s_scale: @s_scale / 2.0,
    t_middle: patch.half_of_line(@t_middle, half),
  }
}

fn Cell.half_in_t(self, half: Half) -> Cell {
  var t_middle = @t_middle
  t_middle[0] += half.side * @t_scale / 2.0
  Cell { ..self, series: patch.half_in_t(@series, half), t_middle, t_scale: @t_scale / 2.0 }
}
