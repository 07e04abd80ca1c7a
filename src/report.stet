// Checks a whole catalog.
import unicode
import ./catalog { Catalog }
import ./layout
import ./periods { Periods }
import ./sections { section_for }
import ./speeds { Speeds }
import ./summary

// It's clean if there's nothing to look at that isn't ticked off.
pub data Report { text: Text, is_clean: Bool }

pub fn check(speeds: Speeds, specimens: Catalog, worked: Periods? = none) -> Report {
  sections = specimens.collectors
    .sorted_by(collector => unicode.name_key(collector.name))
    .map(collector => section_for(speeds, worked?.of(collector) else [], specimens, collector))
  flawed = specimens.positions_where(record => record.is_flawed())
  totals = summary.totals(specimens, sections, flawed.size)
  notes = summary.notes(speeds, specimens, worked, sections)
  Report {
    text: layout.text_of(specimens.records, sections, flawed, [totals] + notes),
    is_clean: flawed.is_empty() and sections.all(section => section.is_clean()),
  }
}
