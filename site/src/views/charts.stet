// The paths that the charts are drawn with. Their y is a value's negative, since SVG counts down.

pub fn line_path(values: [F64], step: Int) -> Text {
  points = List.filled_by(values.size, i => "{(F64(i) + 0.5) * F64(step)} -{values[i].to_fixed(1)}")
  if points.is_empty() { "" } else { "M" + points.join(" L") }
}

// The area under steps that are one unit wide.
pub fn steps_path(values: [Int]) -> Text {
  "M0 0" + values.map(value => " V{-value} h1").join("") + " V0 Z"
}

expect line_path([1.0, 2.5], 5) == "M2.5 -1.0 L7.5 -2.5" and line_path([], 5) == ""
expect steps_path([2, 0]) == "M0 0 V-2 h1 V0 h1 V0 Z"
