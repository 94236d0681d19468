// A puzzle with its story: whose ticket is whose, and what each of them won.
import json { Json }
import random { Rng }
import ./clue { Clue, Ticket }
import ./deducing
import ./puzzle { Grade, Puzzle }
import ./setter { Seed }

// A seed and a grade are all it takes to draw a raffle again.
pub data Choice { seed: Seed, grade: Grade }
Choice is Json { is_saved = true }

// They stand in this order for the family portrait.
pub table Relative | title: Str {
  dog              | "Biscuit"
  great_aunt       | "Aunt Flo"
  uncle            | "Uncle"
  mum              | "Mum"
  grandpa          | "Grandpa"
  grandma          | "Grandma"
  dad              | "Dad"
  ada              | "Ada"
  ivy              | "Ivy"
  cousin           | "Cousin Sam"
  niece            | "Cousin Jo"
  baby             | "Baby Bo"
  cat              | "Pickle"
}

pub data Winner { relative: Relative, prize: Text }

// There's a winner for each ticket, in the same order.
pub data Raffle { seed: Seed, puzzle: Puzzle, surname: Text, winners: List<Winner> }

const surnames: List<Text> = [
  "Pembertons", "Okafors", "Thistlewoods", "Fairweathers", "Kapoors", "Bramleys", "Nowaks",
  "Merriweathers", "Goodfellows", "Applebys", "Ramsbottoms", "Llewellyns", "Lucketts", "Da Silvas",
]

const prizes: List<Text> = [
  "the prize marrow", "a Victoria sponge", "the picnic hamper", "some elderflower fizz",
  "a knitted tea cosy", "six jars of chutney", "the giant teddy bear", "a garden gnome",
  "a ride on the tractor", "a wheel of cheddar", "last year's bath salts", "a dozen duck eggs",
  "tea with the vicar", "a sack of compost", "a tin of shortbread", "an accordion lesson",
  "a jigsaw, nearly complete", "a potted geranium",
]

pub fn draw_raffle(seed: Seed, grade: Grade) -> Raffle {
  claim result.seed == seed and result.puzzle.grade == grade
  claim not deducing.can_be_solved(result.puzzle.crossword, grade.width - 1)

  puzzle = setter.set_puzzle(seed, grade)
  var rng = random.stream(seed, Grade.all.size + Int(grade))
  relatives = cast(edit rng, puzzle.crossword.clues, puzzle.opening)
  won = rng.sample(prizes, relatives.size)
  winners =
    List.filled_by(won.size, ticket => Winner { relative: relatives[ticket], prize: won[ticket] })
  Raffle { seed, puzzle, surname: surnames[rng.below(surnames.size)], winners }
}

// Grandma has the opening, the twins have the reversal, and Uncle has a sum. The rest draw lots.
fn cast(edit rng: Rng, clues: [Clue], opening: Ticket) -> List<Relative> {
  var roles = Map<Int, Relative>()
  roles[opening] = :grandma
  if clues.find_where(clue => clue is :made(:sum, _, _)) is some(sum) { roles[sum] = :uncle }
  for ticket, clue in clues {
    if clue is :linked(:reversal, twin) {
      roles[ticket] = :ada
      roles[twin] = :ivy
    }
  }

  var extras: List<Relative> = [:grandpa, :great_aunt, :cousin, :niece, :baby, :dog, :cat]
  rng.shuffle(edit extras)
  var others = [Relative.mum, Relative.dad] + extras[..clues.size - roles.size - 2]
  rng.shuffle(edit others)
  List.filled_by(
    clues.size,
    ticket => roles.get(ticket) else (others.pop() else panic("there's one for each")),
  )
}

pub fn Raffle.choice(self) -> Choice { Choice { seed: @seed, grade: @puzzle.grade } }

pub fn Raffle.relative(self, ticket: Ticket) -> Relative { @winners[ticket].relative }

// As in "Grandma's".
pub fn Raffle.whose(self, ticket: Ticket) -> Text { "{@relative(ticket).title}’s" }
