// Decides what the report has to say about one collector. Nothing is printed here.
import ./catalog { Catalog, Collector, Record }
import ./conflicts { Entry }
import ./corrections { Correction }
import ./dates { Span }
import ./findings { Finding, group_alike }
import ./periods { Period }
import ./restarts
import ./reviews
import ./selection
import ./speeds { Speeds }
import ./ticks { Notice }
import ./wording { Reason }

pub data Section {
  collector: Collector,
  periods: List<Period>,
  numbering: Numbering,
  cases: List<Case>,
  counts: Counts,
  repairs: Map<Size, List<Correction>>,  // For the unticked records' unusable cells
  shortened: Map<Size, Span>,            // The days left to each date that the periods shorten
  odd_numbers: List<Size>,               // The records without the collector's usual prefix
  has_lone_record: Bool,                 // One is dated, with no other and no period to go by.
}

pub type Numbering =
  | checked
  | may_have_restarted     // The numbers were checked, but the report hints at a restart.
  | restarted(List<Size>)  // These records show it, and only travel was checked.

// A finding as the ticks leave it, and the reasons that it gives.
pub data Case { notice: Notice, reasons: List<Reason> }

// It counts records, and not findings. `left_out` has those that it would count but for their
// ticks.
pub data Counts { blamed: Int = 0, in_doubt: Int = 0, left_out: List<Size> = [] }

fn Counts.total(self) -> Int { @blamed + @in_doubt }

// Whether there's nothing to print under the collector's name.
pub fn Section.is_empty(self) -> Bool { @numbering is :checked and @cases.is_empty() }

// A clean section may still show a doubt between records that are all ticked.
pub fn Section.is_clean(self) -> Bool { @numbering is not :restarted(_) and @counts.total() == 0 }

pub fn section_for(
  speeds: Speeds,
  take periods: List<Period>,
  specimens: Catalog,
  collector: Collector,
) -> Section {
  records = specimens.records
  review = reviews.review(speeds, periods, records, collector)
  entries = review.judgment.entries
  counts = count(specimens.ticked, review.findings)
  cases = review.findings.filter_map(finding => case_for(speeds, specimens, finding))
  is_about_numbers = cases.any(case => case.reasons.any(reason => reason.is_about_numbers))
  numbering: Numbering = if review.restart is some(examples) {
    :restarted(examples)
  } else if restarts.is_hint_due(records, entries, counts.total(), is_about_numbers) {
    :may_have_restarted
  } else {
    :checked
  }

  Section {
    has_lone_record: periods.is_empty() and entries.size == 1,
    collector,
    periods,
    numbering,
    cases,
    counts,
    repairs: ticks.unticked_repairs(specimens.ticked, review.repairs),
    shortened: shortened_dates(records, entries),
    odd_numbers: if review.restart is none { without_usual_prefix(records, collector) } else { [] },
  }
}

fn count(ticked: Set<Size>, findings: [Finding]) -> Counts {
  var counts = Counts {}
  for finding in findings {
    for position in finding.implicated() {
      if ticked.has(position) {
        counts.left_out.push(position)
      } else if finding is :doubt(_) {
        counts.in_doubt += 1
      } else {
        counts.blamed += 1
      }
    }
  }

  counts
}

fn case_for(speeds: Speeds, specimens: Catalog, finding: Finding) -> Case? {
  notice = try ticks.notice_for(specimens.ticked, finding)
  Case { reasons: reasons(speeds, specimens.records, notice), notice }
}

// When two records rule each other out altogether, it's only said once.
fn reasons(speeds: Speeds, records: [Record], notice: Notice) -> List<Reason> {
  var given = List<Reason>(), explained = Set<(Size, Size)>()
  for group in group_alike(notice.finding.suspects()) + group_alike(notice.reasons_only) {
    subject = group[0].entry
    for objection in group[0].cited {
      if explained.has((objection.witness.record, subject.record)) { continue }
      if objection.days == subject.days {
        explained.add((subject.record, objection.witness.record))
      }

      given.push(wording.reason(speeds, records, subject, objection))
    }
  }

  given
}

fn shortened_dates(records: [Record], compared: [Entry]) -> Map<Size, Span> {
  shorter = compared.filter(entry => records[entry.record].entry()?.days != entry.days)
  Map.of(shorter, entry => (entry.record, entry.days))
}

// Numbers are only compared within a prefix, and one such as 105-2 or 1,205 has its own by
// accident.
fn without_usual_prefix(records: [Record], collector: Collector) -> List<Size> {
  entries = selection.as_typed(records, collector)
  numbered = entries.filter(entry => entry.number is not none).map(entry => entry.record)
  groups = numbered.group_by(position => records[position].label.number?.prefix_key()).values()
  if groups.is_empty() { return [] }
  groups.sorted_by(group => -group.size)[1..].join([])
}
