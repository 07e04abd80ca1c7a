import ./aliases { Aliases }
import ./conflicts { Entry }
import ./samples { Sketch, Small, catalog_of, model_rules_out, small_world_speeds }

const sample: [u8] = embed "../examples/catalog.csv"

fn model_is_possible(others: [Entry], subject: Entry) -> Bool {
  for day in subject.days.first..=subject.days.last {
    if not others.any(other => model_rules_out(other, subject, day)) { return true }
  }

  false
}

test "the printed report blames, shows and passes the right records" (sketches: List<Sketch>) {
  specimens = catalog_of(sketches)
  report = check(small_world_speeds(), specimens)
  paragraphs = report.text.split_text("\n\n")
  entries = specimens.records.filter_map(record => record.entry())
  blamed = entries.filter(entry => paragraphs.any(text => {
    text.starts_with("Probably wrong")
      and text.contains("\n  | r{entry.record} ")
      and is_named(text, entry)
  }))

  expect report.is_clean() == entries.all(entry => model_is_possible(entries, entry))
  for entry in entries {
    others = entries.filter(other => not blamed.has(other))
    if blamed.has(entry) {
      // No one other record could be the cause.
      expect not model_is_possible(others, entry)
      for rival in others {
        expect not model_is_possible(others.filter(other => other != rival), entry)
      }
    } else if not model_is_possible(others, entry) {
      expect paragraphs.any(
        text => text.contains("could be wrong") and text.contains("\n  | r{entry.record} ")
      )
    }
  }
}

// Whether the finding's heading names the entry. It stops at five names, so the rest have to be
// from the same stop as the first, which no witness against them can be.
fn is_named(finding: Str, entry: Entry) -> Bool {
  lines = finding.lines()
  row = lines.first_where(line => line.starts_with("  | r{entry.record} ")) else return false
  lines[0].contains("r{entry.record}")
    or (lines[0].ends_with("more") and stop_of(row) == stop_of(lines[1]))
}

fn stop_of(row: Str) -> Text {
  words = row.words().list()
  if row.contains("0, ") { words[4..7].join(" ") } else { words[4] }
}

test "a printed side is only empty if it is for each record that's named" (
  stop: Sketch,
  number: Small?,
  others: List<Sketch>,
) {
  specimens = catalog_of([stop, Sketch { ..stop, number }] + others)
  records = specimens.records
  lines = check(small_world_speeds(), specimens).text.lines().map(line => Text(line))
  suspects = findings.review(small_world_speeds(), records, specimens.collectors[0]).findings
    .flat_map(finding => copy finding.suspects())
  for at, line in lines {
    (who, some(change)) = line.cut_text(" would fit with ") else continue
    printed = lines[at + 1..at + 3].join("\n")
    if not printed.contains("no record") { continue }
    for suspect in suspects.filter(suspect => who.contains("r{suspect.entry.record}")) {
      own = suspect.corrections.first_where(correction => change == "{wording.change(correction)}.")
        else panic("the advice is the suspect's own")
      expect printed.contains("before: {wording.neighbor(records, own.entry, own.before)}")
      expect printed.contains("after:  {wording.neighbor(records, own.entry, own.after)}")
    }
  }
}

test "damaged input is reported or refused, and nothing worse" (position: u16, new_byte: u8?) {
  var input = copy sample
  at = Int(position) % input.size
  if new_byte is some(byte) { input[at] = byte } else { input.truncate(at) }
  specimens = catalog.read(input.utf8_lossy(), Aliases.empty()) catch _ { return }
  expect check(samples.steady(600), specimens).text.contains(" with unusable cells.")
}
