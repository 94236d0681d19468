import ./storing { pad_with, steady }

fn archive_with(seed: Int, stamp: Int) -> Archive {
  record = Record { choice: steady(seed), pad: pad_with(0), stamp }
  Archive(Map.of([record], it => (it.key(), it.text())))
}

test "a stamp is the time, unless that wouldn't come after the saves that the tab knows of" {
  (time, stamps): (Int, List<Int>) = each((900, [900, 901]), (500, [501, 502]), (7, [501, 502]))
  now = Moment.checked_from_ms(time) else panic("it's in range")
  var backlog = Backlog()
  for seed in [1, 2] {
    backlog.note(archive_with(9, 500), steady(seed), pad_with(3), now)
  }

  expect backlog.records().map(it => it.stamp) == stamps

  // Another tab saves the blank grid that the first of these replaces.
  backlog.give_way_to(archive_with(1, 2000))
  expect backlog.records().map(it => it.stamp) == [2001, stamps[1]]
}
