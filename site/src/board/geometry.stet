// Points and arcs on the board, which is 1,000 units across and centered on 0. Angles are in
// degrees, clockwise from the top.

pub const board_size = 1000.0

const radians_per_degree = 3.141592653589793 / 180.0

// A length as a share of the board's width, for CSS.
pub fn percent(length: F64) -> F64 { length * 100.0 / board_size }

pub data Point { x: F64, y: F64 }

pub fn polar(angle: F64, radius: F64) -> Point {
  radians = angle * radians_per_degree
  Point { x: radius * radians.sin(), y: -radius * radians.cos() }
}

pub fn Point.radius(self) -> F64 { (@x * @x + @y * @y).sqrt() }

// This is from -180 to 180.
pub fn Point.angle(self) -> F64 { @x.atan2(-@y) / radians_per_degree }

fn Point.in_path(self) -> Text { "{@x.to_fixed(1)} {@y.to_fixed(1)}" }

// The straight distance between two points of a circle that are `angle` apart.
pub fn chord(angle: F64, radius: F64) -> F64 { 2.0 * polar(angle / 2.0, radius).x }

pub data Arc { from: F64, to: F64 }

pub fn Arc.middle(self) -> F64 { (@from + @to) / 2.0 }

pub fn Arc.length(self, radius: F64) -> F64 { (@to - @from).abs() * radians_per_degree * radius }

pub fn Arc.reversed(self) -> Arc { Arc { from: @to, to: @from } }

pub fn Arc.has(self, angle: F64) -> Bool { @from <= angle < @to or @from <= angle + 360.0 < @to }

// An SVG path along the arc.
pub fn Arc.line(self, radius: F64) -> Text { "M {@trace(radius)}" }

// An SVG path round the area between two radii.
pub fn Arc.band(self, inner: F64, outer: F64) -> Text {
  "M {@trace(outer)} L {@reversed().trace(inner)} Z"
}

fn Arc.trace(self, radius: F64) -> Text {
  is_large = if (@to - @from).abs() > 180.0 { 1 } else { 0 }
  is_clockwise = if @to > @from { 1 } else { 0 }
  (start, end) = (polar(@from, radius).in_path(), polar(@to, radius).in_path())
  "{start} A {radius} {radius} 0 {is_large} {is_clockwise} {end}"
}

expect polar(30.0, 100.0).in_path() == "50.0 -86.6"
expect polar(250.0, 100.0).angle().round() == -110.0
expect chord(60.0, 100.0).round() == 100.0
