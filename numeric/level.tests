import vectors { vec3 }

// A heading's estimate of rounding stops well before this, unless it cancels by luck.
test "a lean is flattened unless it's within rounding of up" {
  up = vec3(0.0, 0.0, 1.0)
  expect flattened(vec3(2e-13, 0.0, 1.0), up) == vec3(1.0, 0.0, 0.0)
  expect flattened(vec3(each(0.0, 1e-300, 1e-15), 0.0, each(1.0, -1.0)), up) is none
}
