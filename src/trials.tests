// Runs the checker on drawn catalogs, with the model's speeds and the drawn collectors' aliases.
import random { Rng }
import ./aliases
import ./catalog
import ./journeys { Stops, aliases_csv, draw_periods, pick }
import ./model { Specimen, Stint, csv_of, periods_csv, speeds_csv }
import ./periods
import ./report { Report }
import ./speeds
import ./typist { draw_typed_catalog }

// If `stints` is none, there's no periods file.
pub fn check(specimens: [Specimen], stints: [Stint]? = none) -> Report {
  check_csv(csv_of(specimens), stints)
}

fn check_csv(typed: Str, stints: [Stint]?) -> Report {
  known = aliases.read(aliases_csv)
  worked = stints.map(rows => periods.read(periods_csv(rows), known))
  report.check(speeds.read(speeds_csv), catalog.read(typed, known), worked)
}

// A catalog's reports before and after some of its records are ticked. `ticked` has their ids.
pub data Trial {
  specimens: List<Specimen>,
  stints: List<Stint>,
  ticked: Set<Text>,
  before: Report,
  after: Report,
}

pub fn draw_trial(seed: u64, stops: Stops, shares: [F64] = [0.1, 0.5, 0.8, 1.0]) -> Trial {
  var rng = random.new(seed)
  specimens = draw_typed_catalog(edit rng, stops)
  trial_on(edit rng, specimens, shares)
}

pub fn trial_on(edit rng: Rng, specimens: List<Specimen>, shares: [F64]) -> Trial {
  stints = if rng.chance(0.5) { draw_periods(edit rng, specimens) } else { [] }
  share = pick(edit rng, shares)
  plain = csv_of(specimens)
  lines = plain.lines()
  var ticked = Set<Text>(), typed = "{lines[0]},label_checked\n"
  for at, specimen in specimens {
    if rng.chance(share) { ticked.add(specimen.id) }
    cells = if ticked.has(specimen.id) { ["yes", "YES", "Yes"] } else { ["", "no", "NO"] }
    typed.add("{lines[at + 1]},{pick(edit rng, cells)}\n")
  }

  given: [Stint]? = if stints.is_empty() { none } else { stints }
  (before, after) = (check_csv(plain, given), check_csv(typed, given))
  Trial { specimens, stints, ticked, before, after }
}
