// Tells a step of reasoning in words.
import ./arithmetic { Number }
import ./clue { Ticket }
import ./crossword { Crossword, Grid, digit_at, holder_of, number_in }
import ./filling { are_rows }
import ./fitting { Sheet }
import ./raffle { Raffle }
import ./step { Step, most_ways }
import ./ways { Ways }
import ./wording { listed }

// What's said as one ticket is brought in: where it stands, what limits it, and what that leaves.
pub data Stage { ticket: Ticket, text: Text, outcome: Text, rows: List<List<Number>> }

spec fn Stage.tells_of(self, crossword: Crossword, grid: Grid, tickets: [Ticket]) -> Bool {
  any ways: Ways {
    ways.tickets == tickets
      and ways.is_exact(crossword, Sheet.of(crossword, grid))
      and @outcome == outcome(ways)
      and are_rows(crossword, Sheet.of(crossword, grid), tickets, @rows)
  }
}

pub fn stages(raffle: Raffle, step: Step) -> List<Stage> {
  // What's said and shown to be left is just the ways to fill the tickets so far.
  claim result.size == step.tickets.size
  claim every at, stage in result {
    stage.ticket == step.tickets[at]
      and stage.tells_of(raffle.puzzle.crossword, step.before, step.tickets[..=at])
  }

  crossword = raffle.puzzle.crossword
  var so_far = Ways.start(crossword, step.before), told = List<Stage>()
  for at, ticket in step.tickets {
    invariant so_far.tickets == step.tickets[..at]
      and so_far.is_exact(crossword, Sheet.of(crossword, step.before))
    invariant told.size == at and every earlier, stage in told {
      stage.ticket == step.tickets[earlier]
        and stage.tells_of(crossword, step.before, step.tickets[..=earlier])
    }

    owners = clues_in_play(crossword, step, so_far.tickets, ticket)
    sentences = [introduction(raffle, step, so_far.tickets, ticket)]
      + owners.map(owner => clue_sentence(raffle, step, owner))
      + rules_in_play(crossword, so_far.sheets, ticket, owners)
    so_far = so_far.adding(crossword, ticket, most_ways) else panic("this step has been taken once")
    proof ways.no_notes_leave_every_way(crossword, Sheet.of(crossword, step.before), so_far)
    told.push(Stage {
      ticket,
      text: sentences.join(" "),
      outcome: outcome(so_far),
      rows: so_far.rows(),
    })
  }

  told
}

fn introduction(raffle: Raffle, step: Step, earlier: [Ticket], ticket: Ticket) -> Text {
  entries = raffle.puzzle.crossword.layout.entries
  entry = entries[ticket]
  state = if entry.squares.all(square => step.before[square] is none) {
    "has {wording.counts[entry.length()]} digits"
  } else {
    "reads {wording.so_far(step.before, entry, gap: "_")}"
  }

  crossed = earlier.filter(other => entries[other].crosses(entry)).map(other => raffle.whose(other))
  crossing = if crossed.is_empty() { "" } else { ", and crosses {listed(crossed)}" }
  "{raffle.whose(ticket)} ticket, {entry.title()}, {state}{crossing}."
}

// The clues about this ticket whose other tickets are all finished, or already being considered.
fn clues_in_play(
  crossword: Crossword,
  step: Step,
  earlier: [Ticket],
  ticket: Ticket,
) -> List<Ticket> {
  numbers = crossword.numbers_in(step.before)
  crossword.layout.tickets().filter(owner => {
    about = crossword.tickets_in(owner)
    about.has(ticket)
      and about.all(it => it == ticket or earlier.has(it) or numbers[it] is not none)
  })
}

fn clue_sentence(raffle: Raffle, step: Step, owner: Ticket) -> Text {
  pieces = wording.phrase(raffle.puzzle.crossword.clues[owner]).map(piece => match piece {
    :words(text) => text
    :ticket(other) => named(raffle, step, other)
  })

  "{named(raffle, step, owner)} is {pieces.join("")}."
}

// As in "Grandma's 27", if her ticket is finished.
fn named(raffle: Raffle, step: Step, ticket: Ticket) -> Text {
  match number_in(step.before, raffle.puzzle.crossword.layout.entries[ticket]) {
    some(number) => "{raffle.whose(ticket)} {number}"
    none => raffle.whose(ticket)
  }
}

// The two general rules are mentioned only where they strike out a number that the clues allow.
fn rules_in_play(
  crossword: Crossword,
  sheets: [Sheet],
  ticket: Ticket,
  owners: [Ticket],
) -> List<Text> {
  entry = crossword.layout.entries[ticket]
  var has_zero = false, has_repeat = false
  for sheet in sheets {
    for number in arithmetic.lowest(entry.length())..=arithmetic.highest(entry.length()) {
      if not clues_allow(crossword, sheet, ticket, number, owners) { continue }
      if holder_of(sheet.numbers, number, besides: ticket) is not none { has_repeat = true }
      for at, square in entry.squares {
        if digit_at(entry, at, number) == 0 and crossword.layout.starts_a_ticket(square) {
          has_zero = true
        }
      }
    }
  }

  var rules = List<Text>()
  if has_zero {
    rules.push("It can’t put a zero at the start of another ticket.")
  }

  if has_repeat { rules.push("It can’t be the same as another ticket.") }
  rules
}

fn clues_allow(
  crossword: Crossword,
  sheet: Sheet,
  ticket: Ticket,
  number: Number,
  owners: [Ticket],
) -> Bool {
  entry = crossword.layout.entries[ticket]
  for at, square in entry.squares {
    if sheet.grid[square] is some(digit) and digit != digit_at(entry, at, number) { return false }
  }

  var numbers = copy sheet.numbers
  numbers[ticket] = number
  owners.all(owner => crossword.clues[owner].verdict(owner, numbers) != false)
}

fn outcome(ways: Ways) -> Text {
  claim if ways.tickets.size > 1 {
    result.starts_with("That leaves {ways.sheets.size.with_noun("way")} ")
  }

  claim if ways.tickets.size == 1 {
    result.ends_with(" {listed(ways.numbers().map(number => "{number}"))}.")
  }

  if ways.tickets.size > 1 {
    return "That leaves {ways.sheets.size.with_noun("way")} to fill the {wording.counts[ways.tickets.size]}."
  }

  numbers = ways.numbers().map(number => "{number}")
  "That leaves {if numbers.size == 1 { "only " } else { "" }}{listed(numbers)}."
}

// What the step finds out about each of its tickets.
pub fn conclusion(raffle: Raffle, step: Step) -> Text {
  entries = raffle.puzzle.crossword.layout.entries
  findings = step.tickets
    .filter(ticket => entries[ticket].squares.any(square => step.squares().has(square)))
    .map(ticket => {
      verb = if number_in(step.after, entries[ticket]) is none { "reads" } else { "is" }
      "{raffle.whose(ticket)} {verb} {wording.so_far(step.after, entries[ticket], gap: "_")}"
    })

  "{if step.rows.size == 1 { "So" } else { "Whichever it is," }} {listed(findings)}."
}
