// The whole solution, a step at a time, with each step graded by how many tickets it takes.
import icons { Icon }
import ./board { Board }
import ./game
import ./raffle { Raffle }
import ./reasoning { Reasoning }
import ./shading
import ./step { Step }
import ./wording

pub view Explanation(raffle: Raffle) {
  (steps, grade) = (raffle.puzzle.steps, raffle.puzzle.grade)

  <Profile steps={steps}/>
  if game.step_shown is some(at) {
    <h2>"Step {at + 1}: {width_words(steps[at])}"</h2>
    <Reasoning raffle={raffle} step={steps[at]} key={at}/>
  } else {
    <h2>"Why it’s {grade.title.lower_ascii()}"</h2>
    <p class="summary">
      "This raffle can be worked out in {steps.size} steps, with no guessing. "
      if grade == :gentle {
        "Each looks at just one ticket."
      } else {
        "The hardest takes {grade.meaning}, and smaller steps can’t get past it."
      }
    </p>
    <p class="muted">
      "Each pile above is a step, with a ticket for each entry that it considers. The steps give the answer away, but leave your own grid as it is."
    </p>
    <button class="primary" on.click={game.show_step(0)}>
      <Icon name={icons.footprints}/> "Walk me through it"
    </button>
  }
}

fn width_words(step: Step) -> Text {
  if step.width() == 1 { "one ticket" } else { "{wording.counts[step.width()]} tickets together" }
}

// A bar chart of the steps, whose bars are piles of tickets.
view Profile(steps: [Step]) {
  <div class="profile" role="group" aria-label="Steps">
    for at, step in steps key at {
      <button
        class="plain width-{step.width()}"
        aria-label="Step {at + 1}, {width_words(step)}"
        aria-current={if game.step_shown == at { "step" }}
        on.click={game.show_step(at)}
      >
        <svg viewBox="0 0 24 {step.width() * 14}" aria-hidden="true">
          for level in 0..step.width() {
            <path d="M1 {level * 14 + 1}h22v4a2 2 0 0 0 0 4v4h-22v-4a2 2 0 0 0 0-4z"/>
          }
        </svg>
        "{at + 1}"
      </button>
    }
  </div>
}

// This takes the place of the player's grid while a step is shown.
pub view Walk(raffle: Raffle, at: Int) {
  (layout, steps) = (raffle.puzzle.crossword.layout, raffle.puzzle.steps)

  <section class="walk" aria-label="The explanation’s grid">
    <Board
      aria-label="The grid after step {at + 1}"
      layout={layout}
      cells={shading.in_step(layout, steps[at])}
      on.pick={game.click(value)}
    />
    <div class="turns">
      <button disabled={at == 0} on.click={game.show_step(at - 1)}>
        <Icon name={icons.chevron_left}/> "Previous"
      </button>
      <span role="status">"Step {at + 1} of {steps.size}"</span>
      <button class="primary" disabled={at == steps.size - 1} on.click={game.show_step(at + 1)}>
        "Next" <Icon name={icons.chevron_right}/>
      </button>
    </div>
    <button class="ghost" on.click={game.show_step(none)}>
      <Icon name={icons.pencil}/> "Back to my grid"
    </button>
  </section>
}
