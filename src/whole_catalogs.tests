// These tests draw whole catalogs, and judge the printed report by the rules in NOTES.md.
import random
import ./aliases
import ./catalog
import ./journeys { Stops, aliases_csv, draw_catalog }
import ./model { Specimen, csv_of, is_outnumbered, is_possible, speeds_csv }
import ./printed
import ./report { Report }
import ./speeds
import ./typist { miscopy }

fn check(specimens: [Specimen]) -> Report {
  report.check(speeds.read(speeds_csv), catalog.read(csv_of(specimens), aliases.read(aliases_csv)))
}

test "journeys that could be made pass, however they're written" (seed: u64, stops: Stops) {
  var rng = random.new(seed)
  specimens = draw_catalog(edit rng, stops)
  sightings = specimens.filter_map(specimen => specimen.sighting())
  expect sightings.all(sighting => is_possible(sightings, sighting))

  checked = check(specimens)
  collectors = Set.of(specimens.filter_map(specimen => specimen.collector)).size
  expect checked.is_clean()
  expect checked.text.starts_with("{specimens.size} records by {collectors} collector")
}

test "a slip in a sound journey is caught, and its true value is suggested" (
  seed: u64,
  stops: Stops,
) {
  var rng = random.new(seed)
  labels = draw_catalog(edit rng, stops)
  for _ in 0..8 {
    at = rng.below(labels.size)
    slip = miscopy(edit rng, labels[at]) else continue
    if slip.typed.collector is none { continue }
    var specimens = copy labels
    specimens[at] = slip.typed
    shown = printed.read(check(specimens).text)
    expect shown.flawed.keys() == if slip.typed.has_unusable_cell() { [slip.typed.id] } else { [] }

    sightings = specimens.filter_map(specimen => specimen.sighting())
    subject = slip.typed.sighting()
    if subject is some(wrong) and is_outnumbered(sightings, wrong) {
      expect shown.blamed.keys() == [wrong.id] and shown.doubted.is_empty()
    } else {
      // The slip may also show only by taking the last days of another record's partial date.
      expect shown.blamed.is_empty()
      expect shown.doubted.has(slip.typed.id)
        == sightings.any(one => not is_possible(sightings, one))
    }

    // A place can't be tried without a date.
    if (slip.typed.has_unusable_cell() and labels[at].date is not none)
        or (subject is some(wrong) and not is_possible(sightings, wrong)) {
      expect shown.advice.has(slip.cure)
    }
  }
}
