// Decides how each square of the board looks.
import ./board { Cell, Shade }
import ./clue { Ticket }
import ./crossword { Crossword }
import ./cursor { Cursor }
import ./hint { Hint }
import ./layout { Layout, Square }
import ./pad { Mark, Pad }
import ./step { Step }

// The player's grid picks out the chosen ticket, and the others in its group. If it's alone, then
// the relatives that its clue names are shaded instead.
pub fn in_play(
  crossword: Crossword,
  pad: Pad,
  cursor: Cursor,
  group: [Ticket],
  hint: Hint?,
) -> List<Cell> {
  layout = crossword.layout
  grid = pad.grid()
  chosen = squares_of(layout, [cursor.ticket])
  related =
    squares_of(layout, if group.size > 1 { group } else { crossword.tickets_in(cursor.ticket) })
  faulty = squares_of(
    layout,
    layout.tickets().filter(ticket => crossword.standing(grid, ticket).is_fault()),
  )
  layout.squares().map(square => Cell {
    square,
    mark: pad.marks[square],
    shade: shade_of(square == cursor.square(layout), chosen.has(square), related.has(square)),
    is_faulty: faulty.has(square),
    is_crossed_out: hint is some(:mistakes(wrong)) and wrong.has(square),
  })
}

// A step picks out the tickets that it considers, and the digits that it finds.
pub fn in_step(layout: Layout, step: Step) -> List<Cell> {
  (considered, found) = (squares_of(layout, step.tickets), step.squares())
  layout.squares().map(square => Cell {
    square,
    mark: Mark { digit: step.after[square] },
    shade: if found.has(square) {
      :found
    } else if considered.has(square) {
      :chosen
    } else {
      :plain
    },
  })
}

table shade_of(is_cursor: Bool, is_chosen: Bool, is_related: Bool) -> Shade {
  true | _    | _    => :cursor
  _    | true | _    => :chosen
  _    | _    | true => :related
  _    | _    | _    => :plain
}

fn squares_of(layout: Layout, tickets: [Ticket]) -> List<Square> {
  tickets.flat_map(ticket => layout.entries[ticket].squares)
}
