// SVG paths for shapes that look pressed out by hand. The wobble comes from a shape's own
// measurements, so it's the same every time that it's drawn.
import math { tau }

type Point = (F64, F64)

// A number from -1 to 1 that looks random.
pub fn jitter(salt: Int) -> F64 {
  noise = (F64(salt) * 12.9898).sin() * 43758.5453
  (noise - noise.floor()) * 2.0 - 1.0
}

pub fn ball(x: Int, y: Int, rx: Int, ry: Int) -> Text {
  salt = x * 7 + y * 13 + rx * 31 + ry
  rounded(List.filled_by(9, i => {
    angle = tau * F64(i) / 9.0
    swell = 1.05 + 0.055 * jitter(salt + i)
    (F64(x) + F64(rx) * swell * angle.cos(), F64(y) + F64(ry) * swell * angle.sin())
  }))
}

pub fn slab(x: Int, y: Int, width: Int, height: Int) -> Text {
  bend = min(16, min(width, height) / 2)
  (right, bottom) = (x + width, y + height)
  (middle_x, middle_y) = (x + width / 2, y + height / 2)
  edge = [x, x + bend, middle_x, right - bend].map(along => (along, y))
    + [y, y + bend, middle_y, bottom - bend].map(along => (right, along))
    + [right, right - bend, middle_x, x + bend].map(along => (along, bottom))
    + [bottom, bottom - bend, middle_y, y + bend].map(along => (x, along))
  wobble = F64(bend) / 9.0
  rounded(
    edge.map(((a, b)) => (F64(a) + wobble * jitter(a * 3 + b), F64(b) + wobble * jitter(a + b * 5)))
  )
}

// A closed curve that cuts each corner of this polygon.
fn rounded(corners: [Point]) -> Text {
  var path = "M{halfway(corners[corners.size - 1], corners[0])}"
  for i, corner in corners {
    path += "Q{spelled(corner)} {halfway(corner, corners[(i + 1) % corners.size])}"
  }

  path + "Z"
}

fn halfway(a: Point, b: Point) -> Text { spelled(((a.0 + b.0) / 2.0, (a.1 + b.1) / 2.0)) }

fn spelled(point: Point) -> Text { "{point.0.to_fixed(1)} {point.1.to_fixed(1)}" }
