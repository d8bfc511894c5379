// The oven's floor is seen through its mouth. Whatever is deeper in is drawn as if it were in the
// front row, and then shrunk toward one vanishing point.
import ../rules/floor { Patch, Row, lane_count }

pub const width = 640.0
pub const height = 440.0

// oven_picture.css has this point too, as the origin of the paddle's movement.
const vanishing_x = 320.0
const vanishing_y = -60.0

pub const front_y = 366.0
const lane_width = 132.0

pub data Point { x: F64, y: F64 }

// The scales of a row's far edge, its middle and its near edge.
pub table scales(row: Row) -> (F64, F64, F64) {
  :back   => (0.585, 0.665, 0.745)
  :middle => (0.745, 0.83, 0.92)
  :front  => (0.92, 1.01, 1.115)
}

// `across` counts lanes from the left wall, so 0.5 is the middle of the first lane.
pub fn point(across: F64, scale: F64) -> Point {
  Point {
    x: vanishing_x + (across - F64(lane_count) / 2.0) * lane_width * scale,
    y: vanishing_y + (front_y - vanishing_y) * scale,
  }
}

pub fn center(patch: Patch, scale: F64) -> Point { point(F64(patch.lane) + 0.5, scale) }

// The outline of a strip of floor, as an SVG path.
pub fn strip(left: F64, right: F64, far: F64, near: F64) -> Text {
  corners = [point(left, far), point(right, far), point(right, near), point(left, near)]
  "M" + corners.map(corner => "{corner.x.to_fixed(1)} {corner.y.to_fixed(1)}").join("L") + "Z"
}
