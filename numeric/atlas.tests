import random
import ./patterns { each_pattern }

test "a square's series has the function's values, even a little beyond its edges" {
  highest_band = each(0, 1, 2, 9)
  var rng = random.new(1)
  weights = List.filled_by(weight_count(highest_band), _ => rng.normal())
  var worst = 0.0
  each_square(highest_band, weights, (square, series) => {
    for (s, t) in [(0.0, 0.0), (1.0, -1.0), (-0.3, 1.25), (-1.25, -1.25)] {
      var error = polynomial.value_at(patch.line_at(series, t), s)
      each_pattern(square.direction_at(s, t), highest_band, (i, value) => {
        error -= weights[i] * value
      })

      worst = max(worst, error.abs())
    }
  })

  expect worst < 1e-13
}

fn Square.holds(self, direction: Vec3<F64>) -> Bool {
  v = if @is_turned { vec3(-direction.x, direction.z, direction.y) } else { direction }
  max((v.x.hypot(v.y).atan2(v.z) - @theta).abs(), (v.y.atan2(v.x) - @phi).abs())
    <= @half_width + 1e-15
}

test "every direction is in a square" (x: i8, y: i8, z: i8) {
  var squares = List<Square>()
  each_square(1, [0.0; 4], (square, _) => squares.push(square))
  direction = vec3(F64(x), F64(y), F64(z)).normalize() else return
  for v in [direction, -direction] { expect squares.any(square => square.holds(v)) }
}
