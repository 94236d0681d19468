type Change = strike(List<Number>) | toggle(Number) | toggle_twice(Number) | bring_back

test "strikes are a set of numbers for each ticket, and the same sets are always equal" (
  changes: List<(Bool, Change)>,
) {
  var strikes = Strikes(), model = [Set<Number>(), Set<Number>()]
  for (is_second, change) in changes {
    ticket = if is_second { 1 } else { 0 }
    match change {
      :strike(numbers) => {
        strikes.strike(ticket, numbers)
        for number in numbers { model[ticket].add(number) }
      }
      :toggle(number) => {
        strikes.toggle(ticket, number)
        if model[ticket].has(number) {
          model[ticket].swap_remove(number)
        } else {
          model[ticket].add(number)
        }
      }
      :toggle_twice(number) => for _ in 0..2 { strikes.toggle(ticket, number) }
      :bring_back => {
        strikes.bring_back(ticket)
        model[ticket] = Set()
      }
    }
  }

  var afresh = Strikes()
  for ticket, numbers in reverse model {
    for number in numbers { afresh.toggle(ticket, number) }
    for number in 10..=9999 { expect strikes.has(ticket, number) == numbers.has(number) }
    expect strikes.has_any(ticket) == not numbers.is_empty()
  }

  expect strikes == afresh and strikes.is_empty() == model.all(numbers => numbers.is_empty())
}

test "the least and the greatest number can be struck, and bringing them back leaves no trace" {
  var strikes = Strikes()
  strikes.strike(9, [10, 9999])
  expect strikes.has(9, 10) and strikes.has(9, 9999) and not strikes.has(8, 10)
  for number in [9999, 10] { strikes.toggle(9, number) }
  expect strikes == Strikes()
}
