// Hints come in two parts, so that a nudge doesn't give the digits away.
import icons { Icon }
import ./clue { Ticket }
import ./game
import ./layout { Square }
import ./raffle { Raffle }
import ./reasoning { Reasoning }
import ./step { Step }
import ./wording

pub view Hints(raffle: Raffle) {
  match game.hint {
    none => {
      <h2>"Stuck?"</h2>
      <p>
        "A hint checks your digits first, and then your strikes. If they’re all right, it says which tickets to look at next."
      </p>
      <button class="primary" on.click={game.ask_for_hint()}>
        <Icon name={icons.lightbulb}/> "Give me a hint"
      </button>
    }
    some(:mistakes(squares)) => <Mistakes squares={squares}/>
    some(:wrongly_struck(tickets)) => <WronglyStruck raffle={raffle} tickets={tickets}/>
    some(:next(step)) => <Nudge raffle={raffle} step={step} key={step.after}/>
  }

  // A hint stays while the player works on it. If it went at a wrong digit, it would judge each one
  // without being asked.
  if game.hint is not none
      and changed(game.has_unchecked_digits, game.has_unchecked_strikes) is some(what) {
    <p class="muted">"You’ve changed your {what} since this hint."</p>
    <button on.click={game.ask_for_hint()}>
      <Icon name={icons.check}/>
      if game.has_unchecked_strikes { "Check my digits and strikes" } else { "Check my digits" }
    </button>
  }
}

table changed(has_digits: Bool, has_strikes: Bool) -> Text? {
  true  | true  => "digits and strikes"
  true  | false => "digits"
  false | true  => "strikes"
  false | false => none
}

view Mistakes(squares: [Square]) {
  is_one = squares.size == 1

  <h2 role="status">
    if is_one { "1 digit is wrong" } else { "{squares.size} digits are wrong" }
  </h2>
  <p>
    if is_one { "It’s crossed out in the grid." } else { "They’re crossed out in the grid." }
  </p>
  <button class="primary" on.click={game.rub_out_all(squares)}>
    <Icon name={icons.eraser}/> if is_one { "Rub it out" } else { "Rub them out" }
  </button>
}

// It names no number, and brings back every one, since bringing back just the true one would give
// that away.
view WronglyStruck(raffle: Raffle, tickets: [Ticket]) {
  names = wording.listed(tickets.map(ticket => raffle.whose(ticket)))

  <h2 role="status">"Look again at {names} {if tickets.size == 1 { "list" } else { "lists" }}"</h2>
  <p>"You’ve struck out the true number{if tickets.size == 1 { "" } else { " in each" }}."</p>
  <button class="primary" on.click={game.bring_back(tickets)}>
    <Icon name={icons.list_restart}/>
    "Bring back all {if tickets.size == 1 { "its" } else { "their" }} numbers"
  </button>
}

view Nudge(raffle: Raffle, step: Step) {
  var is_spelled_out = false
  names = wording.listed(step.tickets.map(ticket => raffle.whose(ticket)))

  <h2 role="status">"Look at {names} {if step.width() == 1 { "ticket" } else { "together" }}"</h2>
  if not game.has_unchecked_digits and game.grid.any(digit => digit is not none) {
    <p role="status">"Your digits are right so far."</p>
  }
  if @is_spelled_out {
    <Reasoning raffle={raffle} step={step}/>
    <button class="primary" on.click={game.write_findings(step)}>
      <Icon name={icons.pencil}/> "Pencil that in"
    </button>
  } else {
    <p>"That’s enough to settle {step.squares().size.with_noun("more digit")}."</p>
    <button class="primary" on.click={@is_spelled_out = true}>"Show me how"</button>
  }
}
