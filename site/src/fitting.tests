import ./clue { Clue }
import ./samples { small, written }

fn listed(rows: Str, ticket: Ticket) -> List<Number> {
  fitting(small(), Sheet.of(small(), written(rows)), ticket) else panic("there's no limit")
}

test "a ticket's own clue narrows its list, and so do its digits" {
  expect listed("..# ... #..", 0) == [27, 64]
  expect listed("2.# ... #..", 0) == [27]
  expect listed("3.# ... #..", 0).is_empty()
}

test "a clue counts once the relative's ticket is written, whichever of them it belongs to" {
  expect listed("2.# ... #..", 2).size == 90
  expect listed("27# ... #..", 2) == [81]
  expect listed("..# ... #81", 0) == [27]
  expect listed("..# ... #82", 0).is_empty()
}

test "no number puts a zero at the start of a crossing ticket" {
  // 10 is triangular, but its 0 would start 3 Across.
  expect listed("..# ... #..", 3) == [15, 21, 28, 36, 45, 55, 66, 78, 91]
}

test "a number that a relative holds is left out, but the ticket's own stays" {
  expect listed("..# ... #.1", 5) == [11, 31, 41, 61, 71]
  expect listed("41# ... #.1", 5) == [11, 31, 61, 71]
  expect listed("..# ..4 #.1", 5) == [41]
}

test "a list that's over its limit is given up" {
  sheet = Sheet.of(small(), small().blank())
  expect fitting(small(), sheet, 0, limit: 2) == some([27, 64])
  expect fitting(small(), sheet, 0, limit: 1) is none
  expect fitting(small(), sheet, 4)?.size == 810
}

test "a difference leaves one number for whichever of its tickets comes last" {
  var sums = small()
  sums.clues = List.filled(6, Clue.linked(:multiple, 1))
  sums.clues[0] = :made(:difference, 2, 3)
  expect fitting(sums, Sheet.of(sums, written("4.# 5.. #89")), 0) == some([44])
  expect fitting(sums, Sheet.of(sums, written("44# 5.. #..")), 2) == some([89])
  expect fitting(sums, Sheet.of(sums, written("44# ... #89")), 3) == some([45])
}

test "a clue that names its own ticket doesn't go by the number that's being replaced" {
  var odd = small()
  odd.clues = List.filled(6, Clue.linked(:reversal, 0))
  sheet = Sheet { grid: odd.blank(), numbers: [12, none, none, none, none, none] }
  expect fitting(odd, sheet, 0)?.size == 9
}
