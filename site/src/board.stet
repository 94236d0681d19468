// The grid, drawn in SVG.
import ./arithmetic { Digit }
import ./layout { Layout, Square }
import ./pad { Mark }

const side = 60
const margin = 3

// How a square is picked out from the rest.
pub type Shade = plain | related | chosen | cursor | found

pub data Cell {
  square: Square,
  mark: Mark,
  shade: Shade = :plain,
  is_faulty: Bool = false,
  is_crossed_out: Bool = false,
}

// A square is both drawn and described from this, so that a screen reader is told just what shows.
type Face = empty | digit(Digit, is_crossed_out: Bool) | maybes(List<Digit>)

fn Cell.face(self) -> Face {
  if @mark.digit is some(digit) { return :digit(digit, @is_crossed_out) }
  if @mark.maybes.is_empty() { :empty } else { :maybes(@mark.maybes.sorted()) }
}

fn Face.description(self) -> Text {
  match self {
    :empty => "empty"
    :digit(digit, false) => "{digit}"
    :digit(digit, true) => "{digit}, crossed out"
    :maybes(maybes) => "maybe " + maybes.map(it => "{it}").join(", ")
  }
}

pub view Board(layout: Layout, cells: [Cell], on.pick: Square, ...svg) {
  width = layout.width * side
  height = layout.height * side

  <svg
    class="board"
    role="group"
    viewBox="{-margin} {-margin} {width + 2 * margin} {height + 2 * margin}"
    ...
  >
    <rect class="blocks" width={width} height={height}/>
    for cell in cells key cell.square {
      <Box layout={layout} cell={cell} on.pick={on.pick(cell.square)}/>
    }
    <rect class="frame" width={width} height={height} rx="2"/>
  </svg>
}

view Box(layout: Layout, cell: Cell, on.pick) {
  (column, row) = (cell.square % layout.width, cell.square / layout.width)
  face = cell.face()

  <g
    class="square {cell.shade.name}"
    class.faulty={cell.is_faulty}
    transform="translate({column * side} {row * side})"
    id="square-{cell.square}"
    role="button"
    tabindex={if cell.shade == :cursor { 0 } else { -1 }}
    aria-label="Row {row + 1}, column {column + 1}"
    aria-description={face.description()}
    on.click={on.pick()}
    on.keydown.space.prevent={on.pick()}
  >
    <rect width={side} height={side}/>
    if layout.entries.first_where(entry => entry.squares[0] == cell.square) is some(entry) {
      <text class="label" x="5" y="13">"{entry.label}"</text>
    }
    match face {
      :empty => {}
      :digit(digit, is_crossed_out) => {
        <text class="digit" key={digit} x="30" y="44">"{digit}"</text>
        if is_crossed_out { <path class="cross" d="M14 48L46 14M14 14L46 48"/> }
      }
      :maybes(maybes) => for at, maybe in maybes key at {
        <Maybe digit={maybe} at={at} count={maybes.size}/>
      }
    }
  </g>
}

// Maybes go four to a line, in the middle of the square and clear of its label.
view Maybe(digit: Digit, at: Int, count: Int) {
  line = at / 4
  in_line = min(4, count - 4 * line)
  x = 30 + 6 * (2 * (at % 4) + 1 - in_line)
  y = 40 + 7 * (2 * line + 1 - count.ceil_div(4))

  <text class="maybe" x={x} y={y}>"{digit}"</text>
}
