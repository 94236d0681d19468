// Where the pencil is: a ticket, and one of its squares.
import ./clue { Ticket }
import ./layout { Direction, Layout, Square }

pub data Cursor { ticket: Ticket = 0, at: Size = 0 }

pub fn Cursor.square(self, layout: Layout) -> Square { layout.entries[@ticket].squares[@at] }

fn Cursor.direction(self, layout: Layout) -> Direction { layout.entries[@ticket].direction }

// On this square, going this way if a ticket does. It's none for a blocked square.
fn Cursor.on(layout: Layout, square: Square, direction: Direction) -> Cursor? {
  ticket = try layout.tickets_at(square).max_by(it => layout.entries[it].direction == direction)
  Cursor { ticket, at: try layout.entries[ticket].squares.find(square) }
}

// A second click on a square turns to the ticket that crosses there.
pub fn Cursor.clicked(self, layout: Layout, square: Square) -> Cursor {
  direction = @direction(layout)
  other = if direction == :across { Direction.down } else { Direction.across }
  Cursor.on(layout, square, if square == @square(layout) { other } else { direction }) else self
}

// Goes to the next open square that way, over any blocks, or stays if there's none.
pub fn Cursor.moved(self, layout: Layout, direction: Direction, by: Int) -> Cursor {
  from = @square(layout)
  var column: Int = from % layout.width, row: Int = from / layout.width
  loop {
    if direction == :across { column += by } else { row += by }
    if not (0 <= column < layout.width and 0 <= row < layout.height) { return self }
    if Cursor.on(layout, row * layout.width + column, direction) is some(next) { return next }
  }
}

// Moves within the ticket, and stops at either end.
pub fn Cursor.along(self, layout: Layout, by: Int) -> Cursor {
  Cursor { ..self, at: (@at + by).clamp(0, layout.entries[@ticket].length() - 1) }
}

// Goes round the tickets in the order of their clues.
pub fn Cursor.next_ticket(self, layout: Layout, by: Int) -> Cursor {
  Cursor { ticket: (@ticket + by).floor_mod(layout.entries.size) }
}
