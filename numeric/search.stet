// Finds the tops of a function. Climbing from a grid of samples could miss one, so this starts with
// the whole sphere, and cuts it into smaller and smaller cells. It only drops a cell when the
// function's series shows that there's no top in it, or none that's high enough.

import vectors { Vec3 }
import ./atlas { Square }
import ./patch { Half, Patch, Sizes }
import ./polynomial { Polynomial, variation }
import ./terrain { Terrain }

// A search tells heights apart to this share of a typical one. A cure needs about a hundredth of
// the billionth that's promised, where the function dips only that far.
const precision_share = 1e-11

// A slope or a curve of this share of the precision could be an error in a series.
const slack_share = 1.0 / 16.0

pub data Top { direction: Vec3<F64>, height: F64 }

pub fn highest(terrain: Terrain) -> Top {
  // Any direction that isn't below the mean will beat this.
  var best = Top { direction: Vec3 { x: 0.0, y: 0.0, z: 1.0 }, height: 0.0 }
  precision = precision_share * terrain.typical_height()
  each_cell(terrain, (square, cell, sizes) => {
    if patch.ceiling(cell.series, sizes) < best.height { return :done }
    if cell.series[0][0] > best.height { best = cell.top_at(square, 0.0, 0.0) }
    cell.examine(square, sizes, precision, top => {
      if top.height > best.height { best = top }
    })
  })

  best
}

type Verdict = done | look_closer

inline fn each_cell(terrain: Terrain, visit: fn(Square, Cell, Sizes) -> Verdict) {
  var cells = List<Cell>()
  atlas.each_square(terrain.highest_band, terrain.weights, (square, series) => {
    cells.push(Cell { series })
    while cells.pop() is some(cell) {
      if visit(square, cell, Sizes.of(cell.series)) is :look_closer { cell.divide(edit cells) }
    }
  })
}

// A part of a square. Its own s and t run from -1 to 1, and the other fields say where that is.
type Cell {
  series: Patch,
  s_middle: F64 = 0.0,
  s_scale: F64 = 1.0,
  t_middle: F64 = 0.0,
  t_scale: F64 = 1.0,
}

fn Cell.top_at(self, square: Square, s: F64, t: F64) -> Top {
  Top {
    direction: square.direction_at(@s_middle + s * @s_scale, @t_middle + t * @t_scale),
    height: polynomial.value_at(patch.line_at(@series, t), s),
  }
}

// Once a cell is level in t, its tops are those of any line along s.
inline fn Cell.examine(
  self,
  square: Square,
  sizes: Sizes,
  precision: F64,
  found: fn(Top),
) -> Verdict {
  slack = slack_share * precision
  if patch.has_no_top(@series, sizes, slack) { return :done }
  if variation(sizes.in_t) > precision { return :look_closer }

  for s in polynomial.tops(@series[0], precision) { found(@top_at(square, s, 0.0)) }
  :done
}

fn Cell.divide(self, edit cells: List<Cell>) {
  for t_half in Half.all {
    strip = @half_in_t(t_half)
    for s_half in Half.all { cells.push(strip.half_in_s(s_half)) }
  }
}

fn Cell.half_in_s(self, half: Half) -> Cell {
  Cell {
    ..self,
    series: patch.half_in_s(@series, half),
    s_middle: @s_middle + half.side * @s_scale / 2.0,
    s_scale: @s_scale / 2.0,
  }
}

fn Cell.half_in_t(self, half: Half) -> Cell {
  Cell {
    ..self,
    series: patch.half_in_t(@series, half),
    t_middle: @t_middle + half.side * @t_scale / 2.0,
    t_scale: @t_scale / 2.0,
  }
}
