// Lists the numbers that still fit the chosen ticket, or the ways to fill several together. It goes
// only by the player's digits, strikes and maybes, and never looks at the answer.
import icons { Icon }
import ./arithmetic { Number }
import ./clue { Ticket }
import ./game
import ./listing { TicketList }
import ./portrait { Cameo }
import ./puzzle { Grade }
import ./raffle { Raffle }
import ./solver
import ./ways { Ways }
import ./ways_table { Digits, WaysTable }
import ./wording

const numbers_at_first = 48

// The list stays closed until it's asked for, since it does some of the player's work.
var is_listing = false

fn hide() {
  @is_listing = false
  game.ungroup()
}

pub view Fits(raffle: Raffle) {
  crossword = raffle.puzzle.crossword
  ticket = game.pencil.ticket

  <header>
    <Cameo relative={raffle.relative(ticket)}/>
    <div>
      <h2>"{raffle.whose(ticket)} ticket"</h2>
      <p class="muted">
        "{crossword.layout.entries[ticket].title()}, {wording.counts[crossword.layout.entries[ticket].length()]} digits"
      </p>
    </div>
    if @is_listing {
      <button class="ghost small" on.click={hide()}>"Hide the list"</button>
    }
  </header>
  if wording.reminder(crossword.clues[ticket]) is some(reminder) { <p class="muted">{reminder}</p> }
  if not @is_listing {
    <p>
      "No ticket starts with zero, and no two are equal. Pencil in what you can work out, or see which numbers are left."
    </p>
    <button class="primary" on.click={@is_listing = true}>
      <Icon name={icons.list}/> "List the numbers that fit"
    </button>
  } else {
    <label class="using-maybes">
      <input
        type="checkbox"
        role="switch"
        checked={game.uses_maybes}
        on.change={game.toggle_using_maybes()}
      />
      "Use my maybes"
    </label>
    if game.group.size == 1 {
      <Alone raffle={raffle} ticket={ticket} key={ticket}/>
    } else {
      <Together raffle={raffle}/>
    }
    <Company raffle={raffle}/>
  }
}

view Alone(raffle: Raffle, ticket: Ticket) {
  var shows_all = false
  live list = listing.list_alone(raffle.puzzle.crossword, game.grid, game.notes, ticket)
  live is_cut_short = @list.numbers.size > numbers_at_first and not @shows_all

  <Striking ticket={ticket}/>
  if not @list.numbers.is_empty() {
    <Tally raffle={raffle} ticket={ticket} fitting={@list.numbers.size} left={@list.left.size}/>
    <Numbers raffle={raffle} ticket={ticket} list={@list} is_cut_short={@is_cut_short}/>
    if @is_cut_short {
      <button class="link" on.click={@shows_all = true}>
        "Show all {@list.numbers.size.with_commas()}"
      </button>
    }
  }
  if @list.left.is_empty() { <Nothing raffle={raffle} tickets={[ticket]}/> }
  if not @list.highlighted.is_empty() {
    <Key has_maybes={game.notes.have_maybes(raffle.puzzle.crossword, [ticket])}/>
  }
}

view Tally(raffle: Raffle, ticket: Ticket, fitting: Size, left: Size) {
  crossword = raffle.puzzle.crossword
  unknown = crossword.clues[ticket].relatives()
    .filter(other => crossword.numbers_in(game.grid)[other] is none)

  <p class="tally" role="status">
    <strong>
      if fitting == 1 { "1 number fits" } else { "{fitting.with_commas()} numbers fit" }
      if game.struck.has_any(ticket) {
        ", and {left.with_commas()} {if left == 1 { "is" } else { "are" }} left"
      }
      "."
    </strong>
    if not unknown.is_empty() {
      " That’s without its clue, which waits on {wording.listed(unknown.map(other => raffle.whose(other)))}."
    }
  </p>
}

view Numbers(raffle: Raffle, ticket: Ticket, list: TicketList, is_cut_short: Bool) {
  live entry = raffle.puzzle.crossword.layout.entries[ticket]
  live settled = list.highlighted

  fn press(number: Number) {
    if not game.is_striking { return game.write_numbers([ticket], [number]) }

    // A list that's cut short loses the number that's struck, which would take the focus with it.
    if is_cut_short { focus_beside(number, list.left) }
    game.toggle_strike(ticket, number)
  }

  <div class="numbers">
    for number in if is_cut_short {
      list.left.first_items(numbers_at_first)
    } else {
      list.numbers[..]
    } {
      is_struck = game.struck.has(ticket, number)
      <button
        id="number-{number}"
        class="paper-{ticket % 4}"
        aria-label={label_for(number, game.is_striking, is_struck)}
        on.click={press(number)}
      >
        if is_struck {
          <s>"{number}"</s>
        } else {
          <span><Digits number={number} entry={@entry} settled={@settled}/></span>
        }
      </button>
    }
  </div>
}

// Moves the focus to the next number that's left, or else the one before, or else the switch.
fn focus_beside(number: Number, left: [Number]) {
  next = left.first_where(it => it > number) else left.last_where(it => it < number)
  Window.focus(if next is some(it) { "number-{it}" } else { "strike-out" })
}

table label_for(number: Number, is_striking: Bool, is_struck: Bool) -> Text {
  _ | false | false => "Pencil in {number}"
  _ | false | true  => "Pencil in {number}, struck out"
  _ | true  | false => "Strike out {number}"
  _ | true  | true  => "Bring back {number}, struck out"
}

view Striking(ticket: Ticket) {
  <div class="striking">
    <label>
      <input
        id="strike-out"
        type="checkbox"
        role="switch"
        checked={game.is_striking}
        on.change={game.toggle_striking()}
      />
      "Strike out"
    </label>
    <button
      class="ghost small"
      disabled={not game.struck.has_any(ticket)}
      on.click={
        game.bring_back([ticket])
        Window.focus("strike-out")
      }
    >
      "Bring them all back"
    </button>
  </div>
}

view Together(raffle: Raffle) {
  match listing.list_ways(raffle.puzzle.crossword, game.grid, game.notes, game.group) {
    :gave_up => <p class="tally" role="status">
      "The page looked for the ways, but couldn’t work them out. Try fewer tickets, or write in more digits."
    </p>
    :too_many => <p class="tally" role="status">
      "There are too many ways to list. Try a ticket that has fewer numbers."
    </p>
    :every_way(ways) if ways.sheets.is_empty() => <Nothing raffle={raffle} tickets={ways.tickets}/>
    :every_way(ways) => <Rows raffle={raffle} ways={ways}/>
  }
}

view Rows(raffle: Raffle, ways: Ways) {
  settled = listing.highlighted(ways, game.grid)
  has_maybes = game.notes.have_maybes(raffle.puzzle.crossword, ways.tickets)
  counts = ways.tickets.filter(ticket => game.struck.has_any(ticket)).map(ticket => {
    left = listing.numbers_left(raffle.puzzle.crossword, game.grid, game.notes, ticket)
    "{raffle.whose(ticket)} has {left.size.with_noun("number")} left."
  })

  <p class="tally" role="status">
    <strong>
      "{ways.sheets.size.with_noun("way")} to fill these {wording.counts[ways.tickets.size]} together."
    </strong>
  </p>

  // The table stays as it is, and the clues may be off the screen, so the counts show what it did.
  <div class="keeping">
    <button on.click={game.keep_only(ways)}>
      <Icon name={icons.strikethrough}/> "Keep only these"
    </button>
    <p class="muted" role="status">{counts.join(" ")}</p>
  </div>
  if has_maybes {
    <p class="muted">
      "A maybe could be wrong, so that button spares any number that only your maybes rule out."
    </p>
  }
  <WaysTable raffle={raffle} tickets={ways.tickets} rows={ways.rows()} settled={settled}>
    view action(row) {
      <button
        class="ghost icon small"
        aria-label="Pencil in {wording.listed(row.map(it => "{it}"))}"
        on.click={game.write_numbers(ways.tickets, row)}
      >
        <Icon name={icons.pencil}/>
      </button>
    }
  </WaysTable>
  if not settled.is_empty() { <Key has_maybes={has_maybes}/> }
}

view Key(has_maybes: Bool) {
  sources = if has_maybes {
    "digits and strikes, and from your maybes too"
  } else {
    "digits and strikes"
  }

  <p class="muted">
    "A highlighted digit is the same in all that’s left, so it follows from your {sources}."
  </p>
}

view Nothing(raffle: Raffle, tickets: [Ticket]) {
  has_strikes = tickets.any(ticket => game.struck.has_any(ticket))

  <p class="tally danger" role="status">
    {blame(has_strikes, game.notes.have_maybes(raffle.puzzle.crossword, tickets))}
  </p>
}

table blame(has_strikes: Bool, has_maybes: Bool) -> Str {
  false | false => "Nothing fits, so a digit in the grid must be wrong."
  true  | false => "Nothing is left, so a digit or a strike must be wrong."
  false | true  => "Nothing fits. A maybe could be what’s wrong, or else a digit."
  true  | true  => "Nothing is left. A maybe could be what’s wrong, or else a digit or a strike."
}

// Offers the unfinished tickets that cross one in the group, or share a clue with it.
view Company(raffle: Raffle) {
  crossword = raffle.puzzle.crossword
  open = solver.open_tickets(crossword, game.grid)
  offered = crossword.layout.tickets().filter(
    other => other != game.pencil.ticket
      and (game.group.has(other)
        or (open.has(other) and game.group.any(it => crossword.are_linked(it, other))))
  )
  is_full = game.group.size == Grade.fiendish.width

  if not offered.is_empty() {
    <div class="company" role="group" aria-labelledby="company">
      <h3 id="company">"Consider it together with…"</h3>
      for other in offered {
        <button
          aria-pressed={game.group.has(other)}
          aria-label="With {raffle.whose(other)}"
          disabled={is_full and not game.group.has(other)}
          on.click={game.toggle_in_group(other)}
        >
          <Cameo relative={raffle.relative(other)}/> {raffle.whose(other)}
        </button>
      }
    </div>
  }
}
