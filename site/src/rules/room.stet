// The parts of a party that never move.
import ./grid { Square }

// Nobody can stand on furniture. You can wave over it unless it's tall.
pub table Furniture | noun: Str       | is_tall: Bool {
  cake              | "cake"          | false
  punch             | "punch bowl"    | false
  cat               | "cat"           | false
  music             | "record player" | false
  plant             | "rubber plant"  | true
  lamp              | "lamp"          | true
  books             | "bookcase"      | true
}

pub data Piece { kind: Furniture, at: Square }

// The door is in the back wall, at the top of the column `door`.
pub data Room { width: Int, height: Int, door: Int, furniture: List<Piece> }

pub fn Room.doormat(self) -> Square { Square(@door, 0) }

pub fn Room.contains(self, square: Square) -> Bool {
  0 <= square.x < @width and 0 <= square.y < @height
}

pub fn Room.is_floor(self, square: Square) -> Bool {
  claim result
    == (0 <= square.x < @width
      and 0 <= square.y < @height
      and every piece in @furniture { piece.at != square })

  @contains(square) and not @furniture.any(piece => piece.at == square)
}

// Every square, in rows from the back wall to the front.
pub fn Room.squares(self) -> List<Square> {
  List.filled_by(@width * @height, i => Square(i % @width, i / @width))
}
