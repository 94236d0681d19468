// Sets a puzzle from a seed, by drafting crosswords until one is good enough.
import random { Rng }
import ./arithmetic { Property }
import ./crossword { Crossword }
import ./deducing { can_be_solved }
import ./drafting { Draft }
import ./grading
import ./layout { Side }
import ./puzzle { Grade, Puzzle }
import ./solver
import ./step { Step }

pub type Seed = Int where 1 <= it <= 99_999_999

// A side of 4 leaves so few puzzles that they repeat.
const side: Side = 5

// How many squares every grid has, counting the blocked ones.
pub const grid_size: Size = side * side
pub const ticket_count: Size = 10

// A wide step is one that has more than one ticket. Several keep a puzzle from being over at once.
table fewest_wide_steps(grade: Grade) -> Int {
  :gentle              => 0
  :steady              => 2
  :tricky or :fiendish => 3
}

const drafts_for_a_layout = 20

pub fn set_puzzle(seed: Seed, grade: Grade) -> Puzzle {
  claim result.grade == grade

  // Steps of the grade's width solve it, and smaller ones can't, however many ways they list.
  claim can_be_solved(result.crossword, grade.width) by { puzzle.its_grade_is_enough(result) }
  claim not can_be_solved(result.crossword, grade.width - 1)

  // It has twins and a sum, and a ticket whose clue names nobody is named in a relative's.
  spec clues = result.crossword.clues
  claim any clue in clues { clue is :linked(:reversal, _) }
  claim any clue in clues { clue is :made(:sum, _, _) }
  claim every ticket, clue in clues {
    not clue.relatives().is_empty() or any other in clues { other.relatives().has(ticket) }
  }

  var rng = random.stream(seed, Int(grade))
  loop {
    shape = layout.random_layout(edit rng, side, side, ticket_count)
    for _ in 0..drafts_for_a_layout {
      draft = drafting.draft(edit rng, shape, opening_for(grade, edit rng)) else continue
      if approved(draft, grade) is some(puzzle) and puzzle.grade == grade { return puzzle }
    }
  }
}

// A gentle opening has to give a digit by itself, which only the higher powers are rare enough to
// do.
fn opening_for(grade: Grade, edit rng: Rng) -> Property {
  if grade == :gentle { return :power_of(rng.between(5, 9)) }
  match rng.below(10) {
    0..=4 => :square
    5..=6 => :cube
    7 => :fibonacci
    else => :power_of(rng.between(2, 3))
  }
}

// The cheap tests come first, since most drafts fail one.
fn approved(draft: Draft, grade: Grade) -> Puzzle? {
  claim if result is some(puzzle) { not can_be_solved(puzzle.crossword, grade.width - 1) }

  if not is_a_family(draft.crossword) { return none }
  steps = solver.work_through(draft.crossword, grade.width)
  if not (try steps.first()).tickets.has(draft.opening) { return none }
  if steps.count(step => step.width() > 1) < fewest_wide_steps(grade) { return none }

  puzzle = try Puzzle.of(draft.crossword, draft.opening, steps.map(step => step.tickets))
  if steps.any(step => step.width() == grade.width and is_needed(step, puzzle)) {
    puzzle
  } else {
    none
  }
}

// It has twins and an uncle, and a clue ties every ticket to a relative's.
fn is_a_family(crossword: Crossword) -> Bool {
  clues = crossword.clues
  clues.any(clue => clue is :linked(:reversal, _))
    and clues.any(clue => clue is :made(:sum, _, _))
    and crossword.layout.tickets()
      .all(ticket => clues[ticket] is not :own(_) or clues.any(clue => clue.names(ticket)))
}

// More digits never make a step harder. So if no narrower step gets anywhere from here, none that
// start from the empty grid can get past this point, in whatever order they're taken.
fn is_needed(step: Step, puzzle: Puzzle) -> Bool {
  claim if result and solver.starts_rightly(step, puzzle.crossword) {
    not can_be_solved(puzzle.crossword, step.width() - 1)
  } by {
    deducing.the_answer_is_a_way(puzzle.crossword, puzzle.answer, step.before, step.tickets)
    deducing.no_tickets_settle_nothing(puzzle.crossword, puzzle.answer, step.before)
    deducing.a_stuck_grid_bars_the_way(
      puzzle.crossword,
      puzzle.answer,
      step.before,
      step.width() - 1,
    )
  }

  step.width() == 1
    or grading.is_stuck(puzzle.crossword, step.before, puzzle.answer, step.width() - 1)
}
