// Helpers for writing SVG's paths and transforms.
import ../vector { Vector }

// A tenth of a unit is finer than the eye can see, and keeps the text short.
pub fn xy(point: Vector) -> Text {
  "{(point.x * 10.0).round() / 10.0} {(point.y * 10.0).round() / 10.0}"
}

pub fn line_through(points: [Vector]) -> Text { "M" + points.map(xy).join("L") }

// Moves a drawing from the origin to `at`, with its x axis along `heading`.
pub fn placed(at: Vector, heading: Vector) -> Text {
  "translate({xy(at)}) rotate({heading.angle().to_degrees().to_fixed(1)})"
}
