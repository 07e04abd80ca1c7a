// Draws catalogs of journeys that could really have been made, anywhere on the globe, around the
// change of speed in 1900.
import random { Rng }
import time
import ./dates { Parts, TypedDate }
import ./model { Specimen, Stint }
import ./places { Degrees, TypedPlace }

// The names that each collector goes by. Some differ only a little from another collector's.
const names: List<List<Text>> = [
  ["H. W. Bates", "h.w.  bates", "Bates", "HWB", "Bates, H. W."],
  ["F. Bates", "F BATES", "Fred"],
  ["Bates & Wallace", "bates & wallace"],
]

pub const aliases_csv = """
  alias,collector
  Bates,H. W. Bates
  fred,F. Bates
  hwb,h.w.  bates
  "Bates, H.W.",H. W. Bates
  native collector,unknown
  """

pub fn collector_named(name: Str) -> Int {
  names.find_where(known => known.any(one => one == name)) else panic("nobody is called {name}")
}

const nobody = ["", "?", "Anon.", "unknown", "Native collector", "NA", "[no data]", "(s. coll.)"]

pub type Stops = Int where 2 <= it <= 12

// The collectors all travel at the same time, far apart, and use the same field numbers.
pub fn draw_catalog(edit rng: Rng, stops: Stops) -> List<Specimen> {
  var specimens = List<Specimen>()
  for collector in 0..rng.between(1, names.size) {
    specimens.append(draw_journey(edit rng, collector, stops))
  }

  for at in 0..rng.below(3) {
    stray = pick(edit rng, draw_journey(edit rng, 0, 2))
    specimens.push(Specimen { ..stray, id: "n{at}", collector: none, name: pick(edit rng, nobody) })
  }

  rng.shuffle(edit specimens)
  specimens
}

// The specimens are in order of date. The first stop, the last and every third have exact dates.
pub fn draw_journey(edit rng: Rng, collector: Int, stops: Int) -> List<Specimen> {
  var specimens = List<Specimen>(), day = rng.between(-25_700, -25_560)
  var north = rng.between(-8000, 8000), east = rng.between(-18_000, 18_000)  // In hundredths
  var number = pick(edit rng, [1, 8, 95, 1130])
  for stop in 0..stops {
    // At most 1.8 degrees each way is 283 km a day.
    gap = pick(edit rng, [0, 1, 1, 1, 1, 2, 2, 3, 7, 40])
    step = gap * pick(edit rng, [0, 20, 180])
    day += gap
    north = (north + rng.between(-step, step)).clamp(-9000, 9000)
    east = (east + rng.between(-step, step) + 18_000).floor_mod(36_000) - 18_000
    is_exact = stop % 3 == 0 or stop == stops - 1
    date = if is_exact { TypedDate { start: parts_of(day) } } else { draw_date(edit rng, day) }
    place = TypedPlace { latitude: hundredths(north), longitude: hundredths(east) }
    has_place = rng.chance(0.9)
    for _ in 0..pick(edit rng, [1, 1, 1, 2, 3]) {
      number += rng.below(3)
      specimens.push(Specimen {
        id: "c{collector}r{specimens.size}",
        collector,
        name: pick(edit rng, names[collector]),
        date,
        is_roman: rng.chance(0.3),
        place: if has_place { place } else { none },
        prefix: if rng.chance(0.1) { "B-" } else { "" },
        digits: if rng.chance(0.8) { "{number}" } else { "" },
        ending: pick(edit rng, ["", "", "a", ".0"]),
        series: "",
      })
    }
  }

  specimens
}

// A long journey, on which the numbers begin again at 1 a few times. Its runs are about as long as
// it takes for that to be noticed, so some are and some aren't.
pub fn draw_restarts(edit rng: Rng, collector: Int, names_series: Bool) -> List<Specimen> {
  var specimens = draw_journey(edit rng, collector, rng.between(40, 65))
  var start = 0, run = 0, length = rng.between(40, 60)
  for at, edit specimen in specimens {
    if at == start + length {
      start = at
      run += 1
      length = rng.between(15, 40)
    }

    if not specimen.digits.is_empty() { specimen.digits = "{at - start + 1}" }
    if names_series { specimen.series = "book {run}" }
  }

  specimens
}

// Periods that begin and end around the specimens' own dates, so that they cut through some of
// them and leave others out. Some collectors also have a lifetime, and some have no rows.
pub fn draw_periods(edit rng: Rng, specimens: [Specimen]) -> List<Stint> {
  var stints = List<Stint>()
  sightings = specimens.filter_map(specimen => specimen.sighting())
  for collector, theirs in sightings.group_by(sighting => sighting.collector) {
    if rng.chance(0.15) { continue }
    if rng.chance(0.6) {
      (from, to) = (Parts { year: 1898 }, Parts { year: 1902 })
      stints.push(Stint { collector, name: pick(edit rng, names[collector]), from, to, area: none })
    }

    for _ in 0..rng.between(1, 4) {
      around = pick(edit rng, theirs)
      if not -30_000 < around.days.first < -20_000 { continue }
      first = around.days.first + rng.between(-20, 5)
      (from, to) = (parts_of(first), parts_of(first + pick(edit rng, [0, 3, 20, 60, 400])))
      km = pick(edit rng, [1, 150, 600, 3000])
      stints.push(Stint {
        collector,
        name: pick(edit rng, names[collector]),
        from: if rng.chance(0.2) { Parts { ..from, day: 0 } } else { from },
        to: if rng.chance(0.2) { Parts { ..to, day: 0 } } else { to },
        area: if rng.chance(0.6) { around.place.map(center => (center, km)) } else { none },
      })
    }
  }

  rng.shuffle(edit stints)
  stints
}

// One of the ways to write a date that includes `day`.
fn draw_date(edit rng: Rng, day: Int) -> TypedDate? {
  exact = parts_of(day)
  match rng.below(12) {
    0 => none
    1 => TypedDate { start: Parts { year: exact.year } }
    2 | 3 | 4 => TypedDate { start: Parts { ..exact, day: 0 } }
    5 | 6 | 7 => TypedDate {
      start: parts_of(day - rng.below(5)),
      end: parts_of(day + rng.below(5)),
    }
    else => TypedDate { start: exact }
  }
}

pub fn parts_of(day: Int) -> Parts {
  date = time.Date.from_day_number(day)
  Parts { year: date.year, month: date.month, day: date.day }
}

fn hundredths(count: Int) -> Degrees { Degrees.units(count * 10_000) }

pub fn pick<T: Copy>(edit rng: Rng, choices: [T]) -> T {
  rng.choice(choices) else panic("there's something to choose")
}
