import ./crossword { Grid }
import ./samples { small, small_answer, written }
import ./ways { Ways }

// The plain way to tell: write out all the ways to fill each group.
fn is_stuck_by_listing(grid: Grid, width: Size) -> Bool {
  open = solver.open_tickets(small(), grid)
  groups_of(min(width, open.size), open).all(group => {
    var all = Ways.start(small(), grid)
    for ticket in group {
      all = all.adding(small(), ticket, 10_000_000) else panic("too many")
    }

    all.agreed() == grid
  })
}

test "groups are all the ways to choose" {
  expect groups_of(2, [1, 4, 6]) == [[1, 4], [1, 6], [4, 6]]
  expect groups_of(3, [1, 4]).is_empty()
}

test "the empty grid is stuck for one ticket, but not for two" {
  expect is_stuck(small(), small().blank(), written(small_answer), 1)
  expect not is_stuck(small(), small().blank(), written(small_answer), 2)
}

test "a digit that a long list settles still counts" {
  // A sum of two short tickets starts with 1, though there are thousands of ways to make it.
  var sums = small()
  sums.clues = [
    :own(:prime), :made(:sum, 0, 2), :own(:prime), :own(:prime), :own(:prime), :own(:prime),
  ]
  answer = written("37# 120 #83")
  expect solver.easiest_step(sums, sums.blank(), 3) is none
  expect not is_stuck(sums, sums.blank(), answer, 3)
}

test "it agrees with writing out every way, from each part of the answer" {
  answer = written(small_answer)
  squares = small().layout.squares()
  for kept in 0..127 {
    var grid = small().blank()
    for at, square in squares {
      if (kept >> at) % 2 == 1 { grid[square] = answer[square] }
    }

    for width in 1..=2 {
      expect is_stuck(small(), grid, answer, width) == is_stuck_by_listing(grid, width)
    }
  }
}
