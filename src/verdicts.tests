import random
import ./samples { Sketch, entry, on, steady }

// A dot for a record that fits, ? for one in doubt and X for one that's blamed.
fn marks(speeds: Speeds, entries: [Entry]) -> List<Text> {
  judge(speeds, entries).verdicts.map(verdict => match verdict {
    :fits(_) => "."
    :in_doubt(_) => "?"
    :blamed(_) => "X"
  })
}

fn judged(entries: [Entry]) -> Text { marks(steady(300), entries).join("") }

test "a record that's far from both of its neighbors is blamed" {
  expect judged([]) == ""
  expect judged([on(1, 0), on(2, 1), on(3, 2)]) == "..."
  expect judged([on(1, 0), on(2, 90), on(3, 0)]) == ".X."
  expect judged([on(1, 0), on(2, 90), on(3, 0), on(4, -90), on(5, 0), on(6, 0)]) == ".X.X.."
}

test "neither of two is blamed" {
  expect judged([on(1, 0), on(1, 90)]) == "??"
  expect judged([on(1, 0), on(99, 0), on(100, 90)]) == ".??"
  expect judged([on(1, 0, 1), on(2, 0, 3), on(3, 0, 2), on(4, 0, 4)]) == ".??."
}

test "a narrow majority isn't enough" {
  expect judged([on(1, 0), on(2, 90), on(3, -90)]) == "???"
  expect judged([on(1, 0), on(2, 0), on(3, 0), on(4, 90), on(5, 90)]) == "?????"
  expect judged([on(0, 0), on(1, 0), on(2, 0), on(3, 0), on(4, 90), on(5, 90)]) == "....XX"
}

test "a slip that was copied down a series of specimens has only one vote" {
  series = [on(2, 90, 2), on(2, 90, 3), on(2, 90, 4), on(2, 90, 5), on(2, 90, 5)]
  expect judged(series + [on(1, 0, 1)]) == "??????"
  expect judged(series + [on(1, 0, 1), on(3, 0, 6)]) == "XXXXX.."
}

test "a field number that's out of order is blamed" {
  expect judged([on(1, 0, 11), on(2, 0, 21), on(3, 0, 13), on(4, 0, 14), on(5, 0, 25)]) == ".X..."
}

test "a partial date is blamed only if each of its days has two stops against it" {
  expect judged([entry(1, 10, 0), on(3, 10), on(8, 10)]) == "?.."
  expect judged([entry(1, 10, 0), on(3, 90), on(8, 90)]) == "X.."
  expect judged([entry(1, 99, 0), on(3, 90), on(8, 90)]) == "..."
}

test "the order of the records doesn't matter" (sketches: List<Sketch>, seed: u8) {
  entries = sketches.first_items(12).map(sketch => sketch.entry())
  var order = List.filled_by(entries.size, at => at), rng = random.new(seed)
  rng.shuffle(edit order)
  before = marks(samples.small_world_speeds(), entries)
  expect marks(samples.small_world_speeds(), order.map(at => entries[at]))
    == order.map(at => before[at])
}
