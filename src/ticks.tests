// These tests tick records in drawn catalogs, and compare the printed report with the one before.
import ./journeys { Stops }
import ./model { held_to, is_possible }
import ./printed
import ./trials { Trial, draw_trial }

const note = "Checked against the label, so left out: "

test "a column with no ticks changes nothing" (seed: u64, stops: Stops) {
  Trial { before, after, .. } = draw_trial(seed, stops, [0.0])
  expect (after.text, after.is_clean) == (before.text, before.is_clean)
}

test "ticks leave the others' verdicts alone, and only those are counted" (
  seed: u64,
  stops: Stops,
) {
  Trial { specimens, ticked, before, after, .. } = draw_trial(seed, stops)
  (was, now) = (printed.read(before.text), printed.read(after.text))
  (blamed, doubted) = (was.blamed.difference(ticked), was.doubted.difference(ticked))
  expect now.blamed == blamed and now.doubted.difference(ticked) == doubted
  expect was.doubted.has_all(now.doubted)
  expect (now.flawed, now.restarted) == (was.flawed, was.restarted)
  expect after.is_clean == (blamed.size + doubted.size + was.flawed.size + was.restarted.size == 0)

  var left_out = specimens
    .map(specimen => specimen.id)
    .filter(id => ticked.has(id) and (was.blamed.has(id) or was.doubted.has(id)))
  if left_out.size > 5 { left_out = left_out[..5] + ["{left_out.size - 5} more"] }

  var expected = copy was.ending
  expected[0] = expected[0].replace(
    ": {was.blamed.size} probably wrong, {was.doubted.size} in doubt",
    ": {blamed.size} probably wrong, {doubted.size} in doubt",
  )
  if left_out.pop() is some(last) {
    opening: Text = if left_out.is_empty() { "" } else { "{left_out.join(", ")} and " }
    expected.insert(1, "{note}{opening}{last}.")
  }

  expect now.ending == expected

  paragraphs = after.text.split_text("\n\n")
  for at, paragraph in paragraphs {
    if paragraph.starts_with("== ") {
      expect at + 2 < paragraphs.size and not paragraphs[at + 1].starts_with("== ")
    }
  }
}

test "every finding gives reasons, and a ticked record's come last, where they're needed" (
  seed: u64,
  stops: Stops,
) {
  Trial { specimens, stints, ticked, after, .. } = draw_trial(seed, stops)
  stop_of = Map.of(specimens, specimen => {
    held = if specimen.sighting() is some(sighting) { held_to(stints, sighting) } else { none }
    (specimen.id, held.map(one => (one.days, one.place)))
  })

  for finding in printed.read(after.text).findings() {
    reasons = finding.reasons()
    expect not reasons.is_empty()

    // Specimens from one stop may share the first one's reasons, if they're ticked alike. An
    // unticked lot's may already have been given from the other side.
    for id in finding.ids {
      expect reasons.any(named => {
        sharers = if ticked.has(id) { named[..1] } else { named[..] }
        named.has(id)
          or sharers.any(one => stop_of[one] == stop_of[id] and ticked.has(one) == ticked.has(id))
      })
    }

    expect reasons.map(named => ticked.has(named[0])).is_sorted()
    var explained = Set<Text>()
    for subject, theirs in reasons.group_by(named => named[0]) {
      named = theirs.join([])
      if ticked.has(subject) {
        expect finding.kind == :doubt and not named.all(id => explained.has(id))
      }

      explained.extend(named)
    }
  }
}

test "a ticked record gets no advice, and the others keep theirs" (seed: u64, stops: Stops) {
  Trial { ticked, before, after, .. } = draw_trial(seed, stops)
  for id in ticked { expect not after.text.contains(" make {id} ") }

  (was, now) = (printed.read(before.text), printed.read(after.text))
  expect not now.advice.any(advice => ticked.has(advice.id))

  // A line that stops at five names doesn't say who else it's for.
  texts = before.text + after.text
  if not texts.contains(" more would fit") and not texts.contains(" more, but") {
    expect Set.of(now.advice) == Set.of(was.advice.filter(advice => not ticked.has(advice.id)))
  }
}

test "two records in doubt that can't both be right are shown, whoever is ticked" (
  seed: u64,
  stops: Stops,
) {
  Trial { specimens, stints, ticked, before, after } = draw_trial(seed, stops)
  (was, now) = (printed.read(before.text), printed.read(after.text))
  doubted = specimens
    .filter(specimen => was.doubted.has(specimen.id))
    .filter_map(specimen => held_to(stints, try specimen.sighting()))
    .map(one => {
      if was.restarters().has(one.collector) { model.Sighting { ..one, number: none } } else { one }
    })

  expect doubted.size == was.doubted.size

  for one in doubted {
    has_rival = doubted.any(other => not is_possible([other], one))
    if has_rival { expect now.doubted.has(one.id) }
    if ticked.size == specimens.size { expect now.doubted.has(one.id) == has_rival }
  }
}

test "the drawn ticks fall on the blamed, on those in doubt and on repairs" {
  var blamed = 0, doubted = 0, repaired = 0
  for seed in 0..40 {
    Trial { ticked, before, .. } = draw_trial(u64(seed), 8)
    was = printed.read(before.text)
    blamed += was.blamed.intersection(ticked).size
    doubted += was.doubted.intersection(ticked).size
    repaired += was.advice.count(advice => ticked.has(advice.id) and was.flawed.has(advice.id))
  }

  expect min(blamed, min(doubted, repaired)) >= 10
}
