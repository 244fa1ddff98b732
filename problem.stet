// The reasons that a call can be refused.
pub type Problem =
  | incomplete_band(Size)  // The number of weights that were given.
  | not_finite
  | too_large
  | zero_direction
  | zero_rotation
  | bad_lobe
  | underdetermined
  | negative_smoothing
  | incomplete_row
  | map_too_coarse(Size)   // The number of rows and of columns that are needed.
  | mean_below_floor(F64)  // The function's mean.

pub Problem is Shown {
  fn text(self) -> Text {
    match self {
      :incomplete_band(count) => "{count} weights don't make whole bands, as 1, 4, 9 or 16 would"
      :not_finite => "a number is NaN or infinite"
      :too_large => "the function's energy is too large for an F64"
      :zero_direction => "a vector of length 0 has no direction"
      :zero_rotation => "a quaternion of length 0 isn't a rotation"
      :bad_lobe => "a lobe needs an angle from 0 to pi, or a finite power or sharpness of 0 or more"
      :underdetermined => "the samples are too few or too bunched for that many bands"
      :negative_smoothing => "smoothing can't be negative"
      :incomplete_row => "the map's values don't make whole rows"
      :map_too_coarse(needed) => "that many bands need a map of at least {needed} by {needed} cells"
      :mean_below_floor(mean) => "no blur can help, since the mean, {mean}, is below the floor"
    }
  }
}
