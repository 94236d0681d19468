// The address says which raffle is being played, so a link shares it and Back returns to the last.
import locale
import router
import worker
import widgets/toasts
import ./game
import ./puzzle { Grade }
import ./raffle { Choice, draw_raffle }
import ./saving
import ./setter { Seed }

// The raffle that the address names, which may still be being drawn.
pub live asked = choice_in(router.query("seed"), router.query("grade"))

fn choice_in(seed: Str?, grade: Str?) -> Choice? {
  Choice { seed: try seed_in(try seed), grade: try Grade.from_name(try grade) }
}

pub fn seed_in(text: Str) -> Seed? { Seed.of(try text.trim().parse_digits(10)) }

task follow_the_address {
  restart on router.url

  choice = @asked else {
    router.replace(link_to(best_guess()))
    return
  }

  if game.choice == choice { return }

  // A fiendish puzzle can take a few seconds to set, so that's done off the page's own thread.
  drawn = await worker.run(() => draw_raffle(choice.seed, choice.grade))
  game.begin(drawn else draw_raffle(choice.seed, choice.grade))
}

// Makes what it can of an address that doesn't name a raffle.
fn best_guess() -> Choice {
  seed = seed_in(router.query("seed") else "")
  grade = Grade.from_name(router.query("grade") else "")
  if (seed is none and router.query("seed") is not none)
      or (grade is none and router.query("grade") is not none) {
    toasts.show("That link doesn’t name a raffle, so here’s another.", kind: :warning)
  }

  usual = saving.last_opened() else Choice { seed: todays_seed(), grade: :steady }
  Choice { seed: seed else usual.seed, grade: grade else usual.grade }
}

// The date as a number, such as 20270108, so that friends get the same raffle on the same day.
pub fn todays_seed() -> Seed {
  today = locale.local_date(Clock.now()) else return 1
  Seed.of(Int(today.year) * 10_000 + Int(today.month) * 100 + today.day) else 1
}

fn link_to(choice: Choice) -> Href { "?seed={choice.seed}&grade={choice.grade.name}" }

pub fn open(choice: Choice) {
  if choice != @asked { router.push(link_to(choice)) }
}

pub fn open_another(grade: Grade) { open(Choice { seed: 1 + Random.below(99_999), grade }) }
