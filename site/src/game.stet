// The raffle that's being played, and what the player has written in it.
import extra/undo
import widgets/toasts
import ./arithmetic { Digit, Number }
import ./clue { Ticket }
import ./cursor { Cursor }
import ./hint { Advice, hint_for }
import ./keeping { keeping_only }
import ./layout { Direction, Layout, Square }
import ./notes { Notes }
import ./pad { Mark, Pad }
import ./raffle { Raffle }
import ./saving
import ./step { Step }
import ./strikes { Strikes }
import ./ways { Ways }

pub var current: Raffle? = none
pub var pad = Pad {}
pub var pencil = Cursor {}

// Where a digit was just typed, until the pencil is moved or the grid changes in another way.
var just_typed: Cursor? = none

// The tickets that the player is considering together. The pencil's is always one of them.
pub var group: List<Ticket> = []
pub var writes_maybes = false

// Whether pressing a number in a list strikes it out, in place of pencilling it in.
pub var is_striking = false

// Whether the lists go by the player's maybes.
pub var uses_maybes = false

// While the explanation is at one of its steps, that's drawn in place of the player's grid.
pub var step_shown: Int? = none

// The latest hint, which is kept even while the player's changes hide it.
var advice: Advice? = none

// The changes that Undo and Redo go through.
pub var history = undo.History<Pad>.new(max_steps: 1000)

// Nothing reads this. Declaring it is what has `catch_up` run whenever another tab saves.
live other_tabs = saving.watch(on.outside_change: catch_up())

pub live choice = @current.map(raffle => raffle.choice())
pub live grid = @pad.grid()
pub live struck = @pad.strikes.value
pub live notes = Notes { strikes: @struck, maybes: @pad.maybes_in_use(@uses_maybes) }
pub live hint = if @advice is some(given) { given.remaining(@grid, @struck) } else { none }
pub live has_unchecked_digits = @advice is some(given) and @grid != given.grid_then
pub live has_unchecked_strikes = @advice is some(given) and @struck != given.strikes_then
pub live is_won = @current?.puzzle.crossword.is_solved_by(@grid) else false

pub fn begin(take next: Raffle) {
  @pad = saving.open(next.choice())
  @pencil = Cursor { ticket: next.puzzle.opening }
  @just_typed = none
  @group = [next.puzzle.opening]
  @writes_maybes = false
  @is_striking = false
  @uses_maybes = false
  @advice = none
  @step_shown = none
  @history.clear()
  @current = next
}

// Nothing that calls this is drawn until there's a raffle.
fn shape() -> Layout {
  @current?.puzzle.crossword.layout else panic("there's no raffle yet")
}

fn point(cursor: Cursor) {
  @pencil = cursor
  @just_typed = none
  @step_shown = none
  if not @group.has(cursor.ticket) { @group = [cursor.ticket] }
}

pub fn toggle_in_group(ticket: Ticket) {
  if @group.has(ticket) { @group.retain(other => other != ticket) } else { @group.push(ticket) }
}

pub fn ungroup() { @group = [@pencil.ticket] }

pub fn choose(ticket: Ticket) { point(Cursor { ticket }) }

pub fn click(square: Square) { point(@pencil.clicked(shape(), square)) }

pub fn focus_pencil() { Window.focus("square-{@pencil.square(shape())}") }

pub fn move(direction: Direction, by: Int) {
  next = @pencil.moved(shape(), direction, by)
  if next != @pencil { point(next) }
}

pub fn next_ticket(by: Int) { point(@pencil.next_ticket(shape(), by)) }

pub fn show_step(at: Int?) { @step_shown = at }

pub fn toggle_maybes() { @writes_maybes = not @writes_maybes }

pub fn toggle_striking() { @is_striking = not @is_striking }

pub fn toggle_using_maybes() { @uses_maybes = not @uses_maybes }

pub fn press(digit: Digit) {
  square = @pencil.square(shape())
  if @writes_maybes {
    change((edit it) => it.toggle_maybe(square, digit))
  } else {
    change((edit it) => it.write(square, digit))
    @just_typed = @pencil
    @pencil = @pencil.along(shape(), 1)
  }
}

pub fn write_numbers(tickets: [Ticket], numbers: [Number]) {
  layout = shape()
  change(
    (edit it) => for at, ticket in tickets { it.write_number(layout.entries[ticket], numbers[at]) }
  )
}

pub fn rub_out() {
  square = @pencil.square(shape())
  change((edit it) => it.rub_out(square))
}

// Rubs out the digit just typed, or else the pencil's square, or the one before if that's empty.
pub fn backspace() {
  if @just_typed is some(cursor) {
    @pencil = cursor
  } else if @pad.marks[@pencil.square(shape())] == Mark {} {
    @pencil = @pencil.along(shape(), -1)
  }

  rub_out()
}

pub fn rub_out_all(squares: [Square]) {
  change((edit it) => for square in squares { it.rub_out(square) })
}

pub fn write_findings(step: Step) {
  change(
    (edit it) => for square in step.squares() { it.write(square, step.after[square] else continue) }
  )
  ungroup()
}

pub fn toggle_strike(ticket: Ticket, number: Number) {
  change_strikes((edit it) => it.toggle(ticket, number))
}

pub fn bring_back(tickets: [Ticket]) {
  change_strikes((edit it) => for ticket in tickets { it.bring_back(ticket) })
}

pub fn keep_only(ways: Ways) {
  kept = keeping_only(@current?.puzzle.crossword else return, @grid, @notes, ways)
    else return toasts.show(
      "Nothing was struck. A maybe could be wrong, and without yours there’s too much to check.",
      kind: :warning,
    )

  change_strikes((edit it) => it = copy kept)
}

pub fn ask_for_hint() {
  given = hint_for(@current?.puzzle else return, @grid, @struck) else return
  if given is :next(step) {
    point(Cursor { ticket: step.tickets[0] })
    @group = step.tickets
  }

  @advice = Advice { hint: given, grid_then: @grid, strikes_then: @struck }
}

fn end_hint() {
  if @advice?.hint is some(:next(step)) and @group == step.tickets { ungroup() }
  @advice = none
}

pub fn start_over() {
  change((edit it) => it = Pad.blank(it.marks.size))
  end_hint()
}

pub fn undo() {
  if @history.undo(edit @pad) { after_change() }
}

pub fn redo() {
  if @history.redo(edit @pad) { after_change() }
}

fn change(make_change: fn(edit Pad)) {
  was_blank = @pad.is_blank()
  @history.change(edit @pad, make_change)

  // Saving a blank grid is a Clear, which would empty one that's left only on another tab's screen.
  if not (was_blank and @pad.is_blank()) { after_change() }
}

// A press that leaves the strikes as they were isn't a change, even to Backspace.
fn change_strikes(make_change: fn(edit Strikes)) {
  var changed = copy @struck
  make_change(edit changed)
  if changed != @struck { change((edit it) => it.strikes.value = copy changed) }
}

fn after_change() {
  @just_typed = none
  saving.save(@choice else return, @pad)
}

// If another tab has written in this raffle, its grid is the newer, and Undo mustn't erase it.
fn catch_up() {
  newest = saving.grid_to_follow(@choice else return) else return
  if newest == @pad { return }
  @pad = newest
  @just_typed = none
  @history.clear()
  if @pad.is_blank() { end_hint() }
}
