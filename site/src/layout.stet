// The shape of a grid: which squares are blocked, and which runs of squares hold a ticket.
import random { Rng }
import ./arithmetic { Length }
import ./clue { Ticket }

// Squares are counted along each row in turn, from the top left.
pub type Square = Size
pub type Side = Int where 1 <= it <= 9

pub table Direction | title: Str {
  across            | "Across"
  down              | "Down"
}

// Where one ticket is written. Its label is the small number in its first square.
pub data Entry { direction: Direction, label: Int, squares: List<Square> }
  where 2 <= squares.size <= 4 and every at in 1..squares.size { squares[at - 1] < squares[at] }

pub fn Entry.length(self) -> Length { @squares.size }

pub fn Entry.title(self) -> Text { "{@label} {@direction.title}" }

pub fn Entry.crosses(self, other: Entry) -> Bool {
  @direction != other.direction and @squares.any(square => other.squares.has(square))
}

// The entries are in the order of a printed crossword: those across, and then those down.
pub data Layout { width: Side, height: Side, entries: List<Entry> }

// Returns none if a run is too long for a ticket, or an open square is in no run.
pub fn Layout.of(width: Side, height: Side, is_open: [Bool]) -> Layout? {
  var entries = List<Entry>(), label = 1
  for square in 0..width * height {
    for direction in Direction.all {
      squares = run_from(square, direction, width, is_open)
      if squares.size > 4 { return none }
      if squares.size >= 2 { entries.push(Entry { direction, label, squares }) }
    }

    if entries.last()?.label == label { label += 1 }
  }

  layout = Layout { width, height, entries: entries.sorted_by(entry => Int(entry.direction)) }
  if layout.squares().size == is_open.count(it => it) { layout } else { none }
}

// The run of open squares that begins here, which is empty if this is the middle of one.
fn run_from(start: Square, direction: Direction, width: Side, is_open: [Bool]) -> List<Square> {
  (stride, first, end) = match direction {
    :across => (1, start.round_down(width), start.round_down(width) + width)
    :down => (Int(width), 0, is_open.size)
  }

  if start - stride >= first and is_open[start - stride] { return [] }
  var squares = List<Square>(), square = start
  while square < end and is_open[square] {
    squares.push(square)
    square += stride
  }

  squares
}

pub fn Layout.size(self) -> Size { @width * @height }

pub fn Layout.tickets(self) -> List<Ticket> { List.filled_by(@entries.size, ticket => ticket) }

// The open squares, in order.
pub fn Layout.squares(self) -> List<Square> {
  var squares = @entries.flat_map(entry => entry.squares).sorted()
  squares.dedup()
  squares
}

pub fn Layout.tickets_at(self, square: Square) -> List<Ticket> {
  @tickets().filter(ticket => @entries[ticket].squares.has(square))
}

pub fn Layout.starts_a_ticket(self, square: Square) -> Bool {
  @entries.any(entry => entry.squares[0] == square)
}

// Whether any ticket can be reached from any other by crossings.
fn Layout.interlocks(self) -> Bool {
  var reached: List<Ticket> = [0], at = 0
  while reached.get(at) is some(next) {
    from = @entries[next]
    for ticket, entry in @entries {
      if entry.crosses(from) { reached.push_unique(ticket) }
    }

    at += 1
  }

  reached.size == @entries.size
}

// Draws grids until one has this many tickets. They aren't made symmetrical, since at this size
// that would leave only a dozen shapes.
pub fn random_layout(edit rng: Rng, width: Side, height: Side, tickets: Size) -> Layout {
  loop {
    is_open = List.filled_by(width * height, _ => rng.below(4) > 0)
    layout = Layout.of(width, height, is_open) else continue
    if layout.entries.size == tickets and layout.is_handsome() { return layout }
  }
}

// Long tickets make for long sums, and with many blocks a grid looks too big for its puzzle.
fn Layout.is_handsome(self) -> Bool {
  squares = @squares()
  columns = Set.of(squares.map(square => square % @width))
  rows = Set.of(squares.map(square => square / @width))
  @interlocks()
    and @entries.count(entry => entry.length() == 4) <= 2
    and (columns.size, rows.size) == (@width, @height)
    and squares.size * 10 >= @size() * 7
}
