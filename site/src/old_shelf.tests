import ./storing { fullest_pad, steady }

fn three_grids() -> OldShelf {
  var shelf = OldShelf { last_opened: steady(3) }
  for seed in [1, 20, 300] {
    var pad = Pad.blank(25)
    pad.write(3, 7)
    pad.toggle_maybe(24, 5)
    if seed > 1 { pad.strikes.value.strike(9, [19, 29]) }
    shelf.kept.push(Kept { choice: steady(seed), pad })
  }

  shelf
}

test "what's written is read back whole, and salvaging it loses nothing" {
  text = json.encode(three_grids())
  expect OldShelf.from_whole(text) == three_grids()
    and OldShelf.salvaged_from(text) == three_grids()
}

test "no slip at any byte of a record costs another, or loses it without being noticed" {
  set_time_limit(120s)
  shelf = three_grids()
  (text, record) = (json.encode(shelf), json.encode(shelf.kept[each(0..3)]))
  others = shelf.kept.filter(it => json.encode(it) != record)
  slip = each("", "\{", "}", "]", `"`, "x", "é")
  for at in 0..record.size {
    damaged = text.replace(record, record[..at] + slip + record[at + 1..])
    read = OldShelf.from_whole(damaged) else OldShelf.salvaged_from(damaged)
    expect others.all(it => read.kept.has(it)) and read.last_opened == steady(3)
    expect OldShelf.from_whole(damaged) is none or read.kept.size == 3
  }
}

test "text that's cut short keeps every record before the cut" {
  shelf = three_grids()
  text = json.encode(shelf)
  for size in 0..text.size {
    expect OldShelf.from_whole(text[..size]) is none
    expect OldShelf.salvaged_from(text[..size]).kept
      == shelf.kept.filter(it => text[..size].contains(json.encode(it)))
  }
}

test "a misspelt list of grids is noticed, and loses none" {
  text = json.encode(three_grids()).replace("kept", "kelp")
  expect OldShelf.from_whole(text) is none and OldShelf.salvaged_from(text) == three_grids()
}

test "an old Gentle's grid isn't damage, and takes no place on the shelf" {
  var shelf = three_grids(), pad = Pad.blank(16)
  pad.write(0, 7)
  shelf.kept.push(Kept { choice: Choice { seed: 19, grade: :gentle }, pad })
  expect OldShelf.from_whole(json.encode(shelf)) == three_grids()
  expect OldShelf.salvaged_from(json.encode(shelf)) == three_grids()
}

test "a grid that has only strikes is read, and they're saved as a bit for each number" {
  var shelf = OldShelf {}, pad = Pad.blank(25)
  pad.strikes.value.toggle(3, 19)
  shelf.kept.push(Kept { choice: steady(1), pad })
  text = json.encode(shelf)
  expect text.ends_with(`{"maybes":[]}],"struck":[[3,"AAAI"]]}}]}`)
  expect OldShelf.from_whole(text)?.pad_for(steady(1)) == pad
}

test "strikes that no press could have made are damage, which costs only their own raffle" {
  var shelf = three_grids(), pad = Pad.blank(25)
  pad.strikes.value.toggle(3, 19)
  shelf.kept.push(Kept { choice: steady(4), pad })
  wrong = each(`[10,"AAAI"]`, `[-1,"AAAI"]`, `[3,""]`, `[3,"AAAA"]`, `[3,"A!AI"]`, `[3,[19]]`)
  text = json.encode(shelf).replace(`[3,"AAAI"]`, wrong)
  expect OldShelf.from_whole(text) is none and OldShelf.salvaged_from(text) == three_grids()
}

test "an earlier page's 100 raffles are read whole, even with every number struck" {
  var shelf = OldShelf {}
  pad = fullest_pad()
  for seed in 1..=100 {
    shelf.kept.push(Kept { choice: steady(99_999_000 + seed), pad })
  }

  text = json.encode(shelf)
  expect text.size < 2_000_000 and OldShelf.from_whole(text) == shelf
}
