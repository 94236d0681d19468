// Lists the numbers that still fit the chosen ticket, or the ways to fill several together. It goes
// only by the player's digits, and never looks at the answer.
import icons { Icon }
import ./clue { Ticket }
import ./fitting { Sheet }
import ./game
import ./listing
import ./portrait { Cameo }
import ./puzzle { Grade }
import ./raffle { Raffle }
import ./solver
import ./ways { Ways }
import ./ways_table { Digits, WaysTable }
import ./wording

const numbers_at_first = 48

// The list stays closed until it's asked for, since it does some of the player's work.
var is_listing = false

fn hide() {
  @is_listing = false
  game.ungroup()
}

pub view Fits(raffle: Raffle) {
  crossword = raffle.puzzle.crossword
  ticket = game.pencil.ticket

  <header>
    <Cameo relative={raffle.relative(ticket)}/>
    <div>
      <h2>"{raffle.whose(ticket)} ticket"</h2>
      <p class="muted">
        "{crossword.layout.entries[ticket].title()}, {wording.counts[crossword.layout.entries[ticket].length()]} digits"
      </p>
    </div>
    if @is_listing {
      <button class="ghost small" on.click={hide()}>"Hide the list"</button>
    }
  </header>
  if wording.reminder(crossword.clues[ticket]) is some(reminder) { <p class="muted">{reminder}</p> }
  if not @is_listing {
    <p>
      "No ticket starts with zero, and no two are equal. Pencil in what you can work out, or see which numbers are left."
    </p>
    <button class="primary" on.click={@is_listing = true}>
      <Icon name={icons.list}/> "List the numbers that fit"
    </button>
  } else {
    if game.group.size == 1 {
      <Alone raffle={raffle} ticket={ticket} key={ticket}/>
    } else {
      <Together raffle={raffle}/>
    }
    <Company raffle={raffle}/>
  }
}

view Alone(raffle: Raffle, ticket: Ticket) {
  var shows_all = false
  live crossword = raffle.puzzle.crossword
  live found = listing.list_alone(@crossword, game.grid, ticket)
  live numbers = @found.numbers()
  live settled = listing.highlighted(@found, game.grid)
  live unknown = @crossword.clues[ticket].relatives()
    .filter(other => @crossword.numbers_in(game.grid)[other] is none)

  if @numbers.is_empty() {
    <Nothing/>
  } else {
    <p class="tally" role="status">
      <strong>
        if @numbers.size == 1 {
          "1 number fits."
        } else {
          "{@numbers.size.with_commas()} numbers fit."
        }
      </strong>
      if not @unknown.is_empty() {
        " That’s without its clue, which waits on {wording.listed(@unknown.map(other => raffle.whose(other)))}."
      }
    </p>
    <div class="numbers">
      for number in @numbers.first_items(
        if @shows_all { @numbers.size } else { numbers_at_first }
      ) {
        <button
          class="paper-{ticket % 4}"
          aria-label="Pencil in {number}"
          on.click={game.write_numbers([ticket], [number])}
        >
          <span>
            <Digits number={number} entry={@crossword.layout.entries[ticket]} settled={@settled}/>
          </span>
        </button>
      }
    </div>
    if @numbers.size > numbers_at_first and not @shows_all {
      <button class="link" on.click={@shows_all = true}>
        "Show all {@numbers.size.with_commas()}"
      </button>
    }
    if not @settled.is_empty() { <Key/> }
  }
}

view Together(raffle: Raffle) {
  match listing.list_ways(raffle.puzzle.crossword, game.grid, game.group) {
    :gave_up => <p class="tally" role="status">
      "The page looked for the ways, but couldn’t work them out. Try fewer tickets, or write in more digits."
    </p>
    :too_many => <p class="tally" role="status">
      "There are too many ways to list. Try a ticket that has fewer numbers."
    </p>
    :every_way(ways) if ways.sheets.is_empty() => <Nothing/>
    :every_way(ways) => <Rows raffle={raffle} ways={ways}/>
  }
}

view Rows(raffle: Raffle, ways: Ways) {
  settled = listing.highlighted(ways, game.grid)

  <p class="tally" role="status">
    <strong>
      "{ways.sheets.size.with_noun("way")} to fill these {wording.counts[ways.tickets.size]} together."
    </strong>
  </p>
  <WaysTable raffle={raffle} tickets={ways.tickets} rows={ways.rows()} settled={settled}>
    view action(row) {
      <button
        class="ghost icon small"
        aria-label="Pencil in {wording.listed(row.map(it => "{it}"))}"
        on.click={game.write_numbers(ways.tickets, row)}
      >
        <Icon name={icons.pencil}/>
      </button>
    }
  </WaysTable>
  if not settled.is_empty() { <Key/> }
}

view Key() {
  <p class="muted">
    "A highlighted digit is the same throughout, so it follows from those you’ve written."
  </p>
}

view Nothing() {
  <p class="tally danger" role="status">"Nothing fits, so a digit in the grid must be wrong."</p>
}

// Offers the unfinished tickets that cross one in the group, or share a clue with it.
view Company(raffle: Raffle) {
  crossword = raffle.puzzle.crossword
  open = solver.open_tickets(crossword, game.grid)
  offered = crossword.layout.tickets().filter(
    other => other != game.pencil.ticket
      and (game.group.has(other)
        or (open.has(other) and game.group.any(it => crossword.are_linked(it, other))))
  )
  is_full = game.group.size == Grade.fiendish.width

  if not offered.is_empty() {
    <div class="company" role="group" aria-labelledby="company">
      <h3 id="company">"Consider it together with…"</h3>
      for other in offered {
        <button
          aria-pressed={game.group.has(other)}
          aria-label="With {raffle.whose(other)}"
          disabled={is_full and not game.group.has(other)}
          on.click={game.toggle_in_group(other)}
        >
          <Cameo relative={raffle.relative(other)}/> {raffle.whose(other)}
        </button>
      }
    </div>
  }
}
