import random
import ./storing { fullest_pad, old_shelf_text, pad_with, steady }

fn old_shelf_with(seeds: [Int]) -> OldShelf {
  OldShelf { kept: seeds.map(seed => Kept { choice: steady(seed), pad: pad_with(9) }) }
}

fn sweep(edit stored: Map<Text, Text>) {
  (trimmed, leftovers) = Archive(stored).sorted_out()
  stored[keys.old_shelf] = json.encode(trimmed)
  for record in leftovers { _ = stored.swap_remove(record.key()) }
}

// The model is one shelf that's given each save in turn, as earlier pages kept.
test "records make the shelf that their saves would, whatever the clock says" {
  set_time_limit(120s)
  var rng = random.new(each(1..=3)), stored = Map<Text, Text>()
  earlier = old_shelf_with(List.filled_by(100, at => at + 1))
  stored[keys.old_shelf] = json.encode(earlier)
  var model = Shelf(earlier.kept)
  for _ in 0..150 {
    archive = Archive(stored)
    now = Moment.checked_from_ms(rng.below(200)) else panic("it's in range")
    digit = if rng.below(6) == 0 { 0 } else { 1 + rng.below(9) }
    var record = Record {
      choice: steady(1 + rng.below(200)),
      pad: pad_with(digit),
      stamp: now.ms(),
    }

    record.stamp_after(archive.latest())

    if digit == 0 or rng.below(8) == 0 { sweep(edit stored) }
    stored[record.key()] = record.text()

    // A record that another tab saved at the same moment isn't removed until a sweep.
    if rng.below(4) > 0 {
      for replaced in archive.replaced_by(record) { _ = stored.swap_remove(replaced.key()) }
    }

    model.put(record.choice, record.pad)
    expect Archive(stored).shelf() == model
  }
}

test "a sweep leaves the latest 100 grids and the latest 100 blanks, and nothing else" {
  var stored = Map<Text, Text>()
  stored[keys.old_shelf] = json.encode(old_shelf_with([1, 300, 999]))
  for seed in 1..=300 {
    for (digit, stamp) in [(5, seed), (seed % 2, 1000 + seed)] {
      record = Record { choice: steady(seed), pad: pad_with(digit), stamp }
      stored[record.key()] = record.text()
    }
  }

  sweep(edit stored)
  expect Archive(stored).records.map(it => it.stamp) == List.filled_by(200, at => 1101 + at)
  expect Archive(stored).old_shelf == OldShelf {} and stored.size == 201
}

test "no slip at any byte of a record goes unnoticed, or makes it another raffle's" {
  var pad = pad_with(7)
  pad.strikes.value.strike(9, [19, 29])
  record = Record { choice: steady(20), pad, stamp: 5 }
  (text, slip) = (record.text(), each("", "\{", "}", "]", `"`, "x", "3"))
  for at in 0..text.size {
    archive = Archive(Map.of([text[..at] + slip + text[at + 1..]], it => (record.key(), copy it)))
    expect archive.records.map(it => it.choice) == [steady(20)] or archive.records.is_empty()
    expect archive.records.size + archive.damaged.size == 1
  }
}

test "a record under a key that no page would give it is damage" {
  text = Record { choice: steady(20), pad: pad_with(7), stamp: 5 }.text()
  key = each("raffles/", "raffles/steady/20/", "raffles/steady/20/05", "raffles/steady/2/5")
  expect Archive(Map.of([key], it => (it, copy text))).damaged.keys() == [key]
}

test "so is a grid of the wrong size, in a record or an old shelf, and its raffle opens empty" {
  var pad = Pad.blank(each(4, 16, 24, 26))
  pad.write(0, 7)
  record = Record { choice: steady(20), pad, stamp: 5 }
  (key, text): (Text, Text) =
    each((record.key(), record.text()), (keys.old_shelf, old_shelf_text([record.text()])))
  archive = Archive(Map.of([key], it => (it, copy text)))
  expect archive.damaged.keys() == [key] and archive.shelf().pad_for(steady(20)) == pad_with(0)
}

// The stingiest browsers allow a site 5 MB, at two bytes a character, and count the keys too.
test "100 raffles fit in storage with every number struck, beside the blanks of 100 more" {
  var stored = Map<Text, Text>()
  pads = [pad_with(0), fullest_pad()]
  for at in 0..200 {
    choice = Choice { seed: 99_999_000 + at, grade: :fiendish }
    record = Record { choice, pad: pads[at % 2], stamp: 9_000_000_000_000 + at }
    stored[record.key()] = record.text()
  }

  sweep(edit stored)
  expect (stored.keys() + stored.values()).sum(text => text.size) < 2_000_000
  expect Archive(stored).records.map(it => it.pad) == List.filled_by(200, at => copy pads[at % 2])
}
