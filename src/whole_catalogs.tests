// These tests draw whole catalogs, and judge the printed report by the rules in NOTES.md.
import random
import ./aliases
import ./catalog
import ./journeys { Stops, aliases_csv, draw_catalog }
import ./model { Specimen, csv_of, is_possible, speeds_csv }
import ./report { Report }
import ./speeds

fn check(specimens: [Specimen]) -> Report {
  report.check(speeds.read(speeds_csv), catalog.read(csv_of(specimens), aliases.read(aliases_csv)))
}

test "journeys that could be made pass, however they're written" (seed: u64, stops: Stops) {
  var rng = random.new(seed)
  specimens = draw_catalog(edit rng, stops)
  sightings = specimens.filter_map(specimen => specimen.sighting())
  expect sightings.all(sighting => is_possible(sightings, sighting))

  checked = check(specimens)
  collectors = Set.of(specimens.filter_map(specimen => specimen.collector)).size
  expect checked.is_clean()
  expect checked.text.starts_with("{specimens.size} records by {collectors} collector")
}
