// Where things go in the picture of a room. The floor begins at (0, 0), and the wall is above it.
import ../rules/grid { Square }
import ../rules/room { Room }

pub const square_width = 100
pub const square_depth = 94
pub const wall_height = 140

pub fn left(square: Square) -> Int { square.x * square_width }
pub fn top(square: Square) -> Int { square.y * square_depth }

// Things stand a little in front of a square's middle, so that they hide less of the row behind.
pub fn ground(square: Square) -> (Int, Int) { (left(square) + 50, top(square) + 70) }

pub fn stand_on(square: Square) -> Text {
  (x, y) = ground(square)
  "translate({x} {y})"
}

pub fn floor_width(room: Room) -> Int { room.width * square_width }
pub fn floor_depth(room: Room) -> Int { room.height * square_depth }

fn picture_height(room: Room) -> Int { floor_depth(room) + wall_height + 60 }

pub fn view_box(room: Room) -> Text {
  "-24 {-wall_height - 14} {floor_width(room) + 48} {picture_height(room)}"
}

// A square is never drawn narrower than this, in CSS pixels.
const least_square_width = 32

pub fn least_height(room: Room) -> Int {
  (picture_height(room) * least_square_width).ceil_div(square_width)
}
