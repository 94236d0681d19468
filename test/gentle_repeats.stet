// Counts the Gentle raffles that repeat an earlier one's answer. It's a script because only
// optimized code sets so many in seconds.
import parallel
import /site/src/setter { Seed }

fn repeats_among(seeds: [Seed]) -> Int {
  answers = parallel.map(seeds, seed => setter.set_puzzle(seed, :gentle).answer)
  answers.size - Set.of(answers).size
}

// A day's raffle has the date for its number.
fn days_of_2027() -> List<Seed> {
  var seeds = List<Seed>()
  for month, days in [31, 28, 31, 30, 31, 30, 31, 31, 30, 31, 30, 31] {
    for day in 1..=days { seeds.push(20_270_000 + (month + 1) * 100 + day) }
  }

  seeds
}

fn main() -> u8 {
  numbered = repeats_among(List.filled_by(10_000, at => at + 1))
  daily = repeats_among(days_of_2027())
  Console.print("Of Gentle 1 to 10,000, {numbered} repeat an answer, where 10 may.")
  Console.print("Of 2027's daily Gentles, {daily} repeat an answer, where none may.")
  if numbered <= 10 and daily == 0 { 0 } else { 1 }
}
