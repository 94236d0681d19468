// A crossword that's small enough to work by hand, for the other tests.
import ./crossword { Crossword, Grid }
import ./layout { Layout }

// Reads a grid that's drawn with # for a blocked square.
pub fn drawn(rows: [Str]) -> Layout? {
  is_open = rows.flat_map(row => row.bytes.map(mark => mark != '#'))
  Layout.of(rows[0].size, rows.size, is_open)
}

// Reads digits such as "27# 1.. #..", in which anything else is an empty square.
pub fn written(rows: Str) -> Grid {
  rows.replace(" ", "").bytes.map(mark => if mark.is_digit() { Int(mark - '0') } else { none })
}

pub const small_answer = "27# 824 #81"

// Its tickets are 27, 824 and 81 across, and 28, 728 and 41 down.
pub fn small() -> Crossword {
  Crossword {
    layout: drawn(["..#", "...", "#.."]) else panic("it's a fair grid"),
    clues: [
      :own(:cube),
      :linked(:more_by(96), 4),
      :linked(:times(3), 0),
      :own(:triangular),
      :linked(:multiple, 3),
      :own(:prime),
    ],
  }
}
