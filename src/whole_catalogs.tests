// These tests draw whole catalogs, and judge the printed report by the rules in NOTES.md.
import random
import time
import ./dates { TypedDate }
import ./journeys { Stops, draw_catalog, draw_journey, draw_periods, parts_of, pick }
import ./model { Sighting, Specimen, Stint, held_to, is_outnumbered, is_possible }
import ./places
import ./printed { Advice, Block, Printed }
import ./trials { check }
import ./typist { draw_typed_catalog, miscopy }

test "journeys that could be made pass, however they're written" (seed: u64, stops: Stops) {
  var rng = random.new(seed)
  specimens = draw_catalog(edit rng, stops)
  sightings = specimens.filter_map(specimen => specimen.sighting())
  expect sightings.all(sighting => is_possible(sightings, sighting))

  checked = check(specimens)
  collectors = Set.of(specimens.filter_map(specimen => specimen.collector)).size
  expect checked.is_clean
  expect checked.text.starts_with("{specimens.size} records by {collectors} collector")
}

test "a slip in a sound journey is caught, and its true value is suggested" (
  seed: u64,
  stops: Stops,
) {
  var rng = random.new(seed)
  labels = draw_catalog(edit rng, stops)
  for _ in 0..8 {
    at = rng.below(labels.size)
    slip = miscopy(edit rng, labels[at]) else continue
    if slip.typed.collector is none { continue }
    var specimens = copy labels
    specimens[at] = slip.typed
    shown = printed.read(check(specimens).text)
    expect shown.flawed.keys() == if slip.typed.has_unusable_cell() { [slip.typed.id] } else { [] }

    sightings = specimens.filter_map(specimen => specimen.sighting())
    subject = slip.typed.sighting()
    if subject is some(wrong) and is_outnumbered(sightings, wrong) {
      expect shown.blamed.keys() == [wrong.id] and shown.doubted.is_empty()
    } else {
      // The slip may also show only by taking the last days of another record's partial date.
      expect shown.blamed.is_empty()
      expect shown.doubted.has(slip.typed.id)
        == sightings.any(one => not is_possible(sightings, one))
    }

    // A place can't be tried without a date.
    if (slip.typed.has_unusable_cell() and labels[at].date is not none)
        or (subject is some(wrong) and not is_possible(sightings, wrong)) {
      expect shown.advice.has(slip.cure)
    }
  }
}

// What the report says that it compared, which leaves out the numbers of one who restarted them.
fn compared(specimens: [Specimen], shown: Printed) -> List<Sighting> {
  restarted = shown.restarters()
  specimens.filter_map(specimen => specimen.sighting()).map(sighting => {
    if restarted.has(sighting.collector) { Sighting { ..sighting, number: none } } else { sighting }
  })
}

test "among many slips, only the outnumbered are blamed, and no clash goes unshown" (
  seed: u64,
  stops: Stops,
) {
  var rng = random.new(seed)
  specimens = draw_typed_catalog(edit rng, stops)
  checked = check(specimens)
  shown = printed.read(checked.text)
  sightings = compared(specimens, shown)
  trusted = sightings.filter(sighting => not shown.blamed.has(sighting.id))
  doubted = trusted.filter(sighting => shown.doubted.has(sighting.id))
  impossible = trusted.filter(sighting => not is_possible(trusted, sighting))
  expect shown.blamed.size == sightings.size - trusted.size and shown.doubted.size == doubted.size
  expect checked.text.contains(": {shown.blamed.size} probably wrong, {doubted.size} in doubt, ")
  for sighting in sightings.filter(sighting => shown.blamed.has(sighting.id)) {
    expect is_outnumbered(trusted, sighting)
  }

  // A record in doubt is shown with enough others to rule it out, and with no bystanders.
  for sighting in impossible {
    expect doubted.has(sighting) and not is_possible(doubted, sighting)
  }

  for sighting in doubted.filter(sighting => not impossible.has(sighting)) {
    expect impossible.any(other => model.objects_to(sighting, other))
  }

  expect checked.is_clean
    == (shown.blamed.is_empty()
      and impossible.is_empty()
      and shown.restarted.is_empty()
      and not specimens.any(specimen => specimen.has_unusable_cell()))
}

fn corrected(specimen: Specimen, advice: Advice) -> Specimen {
  match advice.field {
    "date" => Specimen { ..specimen, date: dates.parse(advice.value) else panic("it's a date") }
    "coordinates" => {
      (latitude, some(longitude)) = advice.value.cut_text(", ") else panic("there are two")
      Specimen { ..specimen, place: places.parse(latitude, longitude) else panic("it's a place") }
    }
    else => {
      digits = advice.value.strip_prefix(specimen.prefix)?.strip_suffix(specimen.ending)
        else panic("the prefix and the ending stay")
      Specimen { ..specimen, digits }
    }
  }
}

test "a printed correction fits when it's put back, for each specimen that it names" (
  seed: u64,
  stops: Stops,
) {
  var rng = random.new(seed)
  specimens = draw_typed_catalog(edit rng, stops)
  expect_advice_to_fit([], specimens, printed.read(check(specimens).text))
}

test "with periods, it has a covered day too, and fits by the days that they leave" (
  seed: u64,
  stops: Stops,
) {
  var rng = random.new(seed)
  specimens = draw_typed_catalog(edit rng, stops)
  stints = draw_periods(edit rng, specimens)
  expect_advice_to_fit(stints, specimens, printed.read(check(specimens, stints).text))
}

fn expect_advice_to_fit(stints: [Stint], specimens: [Specimen], shown: Printed) {
  trusted = compared(specimens, shown)
    .filter(sighting => not shown.blamed.has(sighting.id))
    .map(sighting => held_to(stints, sighting) else panic("it would have been blamed"))
  impossible = Set.of(trusted.filter(sighting => not is_possible(trusted, sighting)))
  for advice in shown.advice {
    typed = specimens.first_where(specimen => specimen.id == advice.id) else panic("it has a row")
    [written] = compared([corrected(typed, advice)], shown) else panic("it has a usable date")
    fixed = held_to(stints, written) else panic("a correction leaves a covered day")

    // The repair of a cell takes nothing back, so it has to fit the record's own stop as well.
    is_repair = typed.days() is none or (advice.field == "coordinates" and not typed.is_on_globe())
    held = if typed.sighting() is some(sighting) { held_to(stints, sighting) } else { none }
    stop = held.map(sighting => (sighting.days, sighting.place))
    others = trusted.filter(other => {
      other.collector == fixed.collector
        and (is_repair or not (impossible.has(other) and stop == (other.days, other.place)))
    })

    expect is_possible(others, fixed)
    for other in others.filter(other => model.objects_to(fixed, other)) {
      expect is_possible(others + [fixed], other) == is_possible(others, other)
    }
  }
}

test "a catalog's report is the sum of its collectors', each under one name" (
  seed: u64,
  stops: Stops,
) {
  var rng = random.new(seed)
  specimens = draw_typed_catalog(edit rng, stops)
  var apart = Printed {}
  for collector, theirs in specimens.group_by(specimen => specimen.collector) {
    // A specimen with no collector is checked all by itself.
    for group in theirs.chunks(if collector is none { 1 } else { theirs.size }) {
      alone = printed.read(check(group.map(one => Specimen { ..one, name: "Somebody" })).text)
      apart.blamed.add_all(alone.blamed)
      apart.doubted.add_all(alone.doubted)
      apart.flawed.add_all(alone.flawed)
      if collector is not none { apart.advice.append(alone.advice) }
      if not alone.restarted.is_empty() { apart.restarted.push(theirs[0].name) }
    }
  }

  together = printed.read(check(specimens).text)
  expect (together.blamed, together.doubted, together.flawed)
    == (apart.blamed, apart.doubted, apart.flawed)
  expect Set.of(together.advice) == Set.of(apart.advice)
  expect together.restarters() == apart.restarters()
}

test "with 0, 0 for each blank place, only the tables change" (seed: u64, stops: Stops) {
  var rng = random.new(seed)
  var blank = draw_typed_catalog(edit rng, stops)
  stints = draw_periods(edit rng, blank)
  for edit specimen in blank {
    if rng.chance(0.3) { specimen.place = none }
  }

  filled = blank.map(specimen => Specimen { ..specimen, place: specimen.place else model.zeros })
  (was, now) = (check(blank, stints), check(filled, stints))
  expect now.is_clean == was.is_clean
  expect now.text.lines().map(line => without_zeros(line))
    == was.text.lines().map(line => without_zeros(line))
}

fn without_zeros(line: Str) -> Text {
  if not printed.is_table_row(line) { return line }
  "{line} ".replace(" 0, 0 ", " ").words().list().join(" ")
}

test "the order of the rows never changes who is blamed" (seed: u64, stops: Stops) {
  var rng = random.new(seed)
  var specimens = draw_typed_catalog(edit rng, stops)
  before = printed.read(check(specimens).text)
  if rng.chance(0.5) { specimens.reverse() } else { rng.shuffle(edit specimens) }
  after = printed.read(check(specimens).text)
  expect (after.blamed, after.restarters()) == (before.blamed, before.restarters())
}

test "wherever the report names a record, the name leads to just its row" (
  seed: u64,
  stops: Stops,
) {
  var rng = random.new(seed)
  var marked = draw_typed_catalog(edit rng, stops), specimens = List<Specimen>()
  for at, edit specimen in marked {
    specimen.id = "<{at}>"
    ids: List<Text> = ["A{at}", "A{rng.below(9)}", "a{rng.below(9)}", ""]

    // With neither an id nor a name, a row could be wholly blank, and so no record.
    id = if specimen.name.is_empty() { ids[0] } else { pick(edit rng, ids) }
    specimens.push(Specimen { ..specimen, id })
  }

  lines = check(specimens).text.lines().map(line => Text(line))
  marked_lines = check(marked).text.lines().map(line => Text(line))
  expect lines.size == marked_lines.size
  for at, line in marked_lines {
    is_table = printed.is_table_row(line)
    parts = line.split_in(ascii_set("<>")).list()
    expected = List.filled_by(parts.size, part => {
      if part % 2 == 0 { return Text(parts[part]) }
      position = parts[part].to_int() else panic("it's a mark")
      if is_table { specimens[position].id } else { model_name(specimens, position) }
    })

    expect lines[at].words().list() == expected.join("").words().list()
  }
}

fn model_name(specimens: [Specimen], position: Int) -> Text {
  id = specimens[position].id
  if id.is_empty() { return "line {position + 2}" }
  if specimens.count(other => other.id == id) == 1 { id } else { "{id} (line {position + 2})" }
}

test "periods blame the uncovered, and judge the rest as if only their covered days were typed" (
  seed: u64,
  stops: Stops,
) {
  var rng = random.new(seed)
  specimens = draw_typed_catalog(edit rng, stops)
  stints = draw_periods(edit rng, specimens)
  var uncovered = Set<Text>(), retyped = List<Specimen>(), remarks = Map<Text, Text>()
  for specimen in specimens {
    typed = specimen.sighting() else continue
    days = held_to(stints, typed)?.days else {
      uncovered.add(specimen.id)
      continue
    }

    date = TypedDate { start: parts_of(days.first), end: parts_of(days.last) }
    retyped.push(Specimen { ..specimen, date })
    if days != typed.days {
      ends = Set.of([days.first, days.last]).map(day => "{time.Date.from_day_number(day)}")
      remarks[specimen.id] = "  By the periods, {specimen.id} can only be from {ends.join(" to ")}."
    }
  }

  text = check(specimens, stints).text
  (shown, plain) = (printed.read(text), printed.read(check(retyped).text))
  expect shown.blamed == plain.blamed.union(uncovered)
  expect (shown.doubted, shown.restarters()) == (plain.doubted, plain.restarters())
  expect text.contains(": {shown.blamed.size} probably wrong, {shown.doubted.size} in doubt, ")

  for finding in shown.findings() {
    Block { ids, below, .. } = finding
    expected = ids.filter_map(id => remarks.get(id).map(remark => Text(remark)))
    expect below.first_items(expected.size) == expected
    expect below.sum(line => line.count("By the periods")) == expected.size

    // A record with no covered day has no witnesses, and is no witness.
    expect ids.all(id => uncovered.has(id) == uncovered.has(ids[0]))
  }
}

test "a slip that takes a record out of true periods is blamed alone, and undone" (
  seed: u64,
  stops: Stops,
) {
  var rng = random.new(seed)
  labels = draw_journey(edit rng, 0, stops)
  truth = labels.filter_map(label => label.sighting())
  days = truth.flat_map(sighting => [sighting.days.first, sighting.days.last]).sorted()
  area = truth.filter_map(sighting => sighting.place).first().map(center => {
    (center, (truth.map(one => model.km_between(center, one.place)).max() else 0) + 1)
  })

  (from, to) = (parts_of(days[0]), parts_of(days[days.size - 1]))
  stints = [Stint { collector: 0, name: "Bates", from, to, area }]
  expect check(labels, stints).is_clean
  for _ in 0..8 {
    at = rng.below(labels.size)
    slip = miscopy(edit rng, labels[at]) else continue
    if not (slip.typed.sighting() is some(wrong) and held_to(stints, wrong) is none) { continue }
    var specimens = copy labels
    specimens[at] = slip.typed
    shown = printed.read(check(specimens, stints).text)
    expect shown.blamed.keys() == [slip.typed.id] and shown.doubted.is_empty()
    expect shown.advice.has(slip.cure)
  }
}

test "the drawn periods leave records out, shorten dates and fall on both sides of a restart" {
  var reports = List<Text>()
  for seed in 0..40 {
    var rng = random.new(seed)
    specimens = draw_typed_catalog(edit rng, 8)
    reports.push(check(specimens, draw_periods(edit rng, specimens)).text)
  }

  for words in ["The nearest is", "but the period", "By the periods", "No periods", "them again"] {
    expect reports.any(text => text.contains(words))
    expect not reports.all(text => text.contains(words))
  }
}
