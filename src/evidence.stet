// Weighs one record against many. A partial date may be ruled out piece by piece, by several.
import ./conflicts { Entry, Stop, ruled_out_days, rules_out }
import ./dates { Day, Span }
import ./speeds { Speeds }

// The days of a record that `witness` rules out.
pub data Objection { witness: Entry, days: Span }

// The first and last days that a record could be from. Where those aren't the ends of its date,
// `limits` has a witness that rules out the day before the first, or the day after the last.
pub data Leeway { days: Span, limits: List<Entry> }

// An impossible record comes with a few objections that between them cover its date.
pub type Outcome = possible(Leeway) | impossible(List<Objection>)

// `subject` could be from `day`, as far as any of the witnesses can tell.
pub spec fn fits_on(speeds: Speeds, witnesses: [Entry], subject: Entry, day: Day) -> Bool {
  subject.days.has(day)
    and every witness in witnesses { not rules_out(speeds, witness, subject, day) }
}

pub spec fn fits_on_both_ends(
  speeds: Speeds,
  witnesses: [Entry],
  subject: Entry,
  days: Span,
) -> Bool {
  fits_on(speeds, witnesses, subject, days.first) and fits_on(speeds, witnesses, subject, days.last)
}

pub spec fn has_a_day(speeds: Speeds, witnesses: [Entry], subject: Entry) -> Bool {
  any day in subject.days.first..=subject.days.last { fits_on(speeds, witnesses, subject, day) }
}

// Each objection that's cited is true, and comes from a witness. Between them they cover every day.
pub spec fn is_shown_impossible(
  speeds: Speeds,
  witnesses: [Entry],
  subject: Entry,
  cited: [Objection],
) -> Bool {
  opaque
  (every objection in cited { is_upheld(speeds, witnesses, subject, objection) })
    and every day in subject.days.first..=subject.days.last {
      any objection in cited { objection.days.has(day) }
    }
}

spec fn is_upheld(
  speeds: Speeds,
  witnesses: [Entry],
  subject: Entry,
  objection: Objection,
) -> Bool {
  witnesses.has(objection.witness) and every day in objection.days.first..=objection.days.last {
    rules_out(speeds, objection.witness, subject, day)
  }
}

pub fn objections(speeds: Speeds, witnesses: [Entry], subject: Entry) -> List<Objection> {
  claim every objection in result { is_upheld(speeds, witnesses, subject, objection) }
  claim every objection in result { subject.days.has(objection.days.first) }
  claim every witness in witnesses {
    every day in subject.days.first..=subject.days.last {
      if rules_out(speeds, witness, subject, day) {
        any objection in result { objection.witness == witness and objection.days.has(day) }
      }
    }
  }

  var found = List<Objection>()
  for witness in witnesses {
    if ruled_out_days(speeds, witness, subject) is some(days) {
      found.push(Objection { witness, days })
    }
  }

  found
}

pub fn examine(speeds: Speeds, witnesses: [Entry], subject: Entry) -> Outcome {
  claim if result is :possible(leeway) {
    fits_on_both_ends(speeds, witnesses, subject, leeway.days)
  }

  claim if result is :impossible(_) {
    every day in subject.days.first..=subject.days.last {
      any witness in witnesses { rules_out(speeds, witness, subject, day) }
    }
  }

  claim (result is :possible(_)) == has_a_day(speeds, witnesses, subject)
  claim if result is :impossible(cited) { is_shown_impossible(speeds, witnesses, subject, cited) }

  raised = objections(speeds, witnesses, subject)
  var cited = List<Objection>(), next: Int = subject.days.first
  while next <= subject.days.last {
    // The objections cited so far cover the days before `next`.
    invariant every day in subject.days.first..next {
      any objection in cited { objection.days.has(day) }
    }

    objection = best_objection(raised, subject, next, none)
      else return :possible(leeway_from(raised, subject.days, next))
    cited.push(objection)
    next = objection.days.last + 1
  }

  :impossible(cited)
}

// `first` is the first of `days` that has no objection to it.
fn leeway_from(raised: [Objection], days: Span, first: Day) -> Leeway {
  proved require first <= days.last and every objection in raised { not objection.days.has(first) }
  claim result.days.first == first and result.days.last <= days.last
  claim every objection in raised { not objection.days.has(result.days.last) }

  later = raised
    .filter(objection => objection.days.first > first)
    .map(objection => objection.days)
    .sorted_by(span => -span.last)
  var last = days.last
  for done, span in later {
    // Once a span ends before `last`, so do all of the rest, and `last` stays where it is.
    invariant every passed in later[..done] { not passed.has(last) }

    if span.has(last) { last = span.first - 1 }
  }

  limits = [first - 1, last + 1].filter_map(day => {
    raised.first_where(objection => objection.days.has(day))?.witness
  })

  Leeway { days: Span { first, last }, limits }
}

// Returns objections from two different stops for each of the subject's days, if there are such.
// Then no single mistake elsewhere could clear it.
pub fn corroborate(speeds: Speeds, witnesses: [Entry], subject: Entry) -> List<Objection>? {
  claim (result is not none) == is_corroborated(speeds, witnesses, subject)
  claim if result is some(cited) { is_shown_impossible(speeds, witnesses, subject, cited) }

  raised = objections(speeds, witnesses, subject)
  var cited = List<Objection>(), next: Int = subject.days.first
  while next <= subject.days.last {
    invariant every day in subject.days.first..next {
      is_ruled_out_twice(speeds, witnesses, subject, day)
    }

    one = try best_objection(raised, subject, next, none)
    another = try best_objection(raised, subject, next, one.witness.stop())
    cited.push_unique(one)
    cited.push_unique(another)
    next = min(one.days.last, another.days.last) + 1
  }

  cited
}

pub spec fn is_corroborated(speeds: Speeds, witnesses: [Entry], subject: Entry) -> Bool {
  opaque
  every day in subject.days.first..=subject.days.last {
    is_ruled_out_twice(speeds, witnesses, subject, day)
  }
}

pub proof fn more_witnesses_still_corroborate(
  speeds: Speeds,
  few: [Entry],
  many: [Entry],
  subject: Entry,
) {
  require every witness in few { many.has(witness) }
  require is_corroborated(speeds, few, subject)
  claim is_corroborated(speeds, many, subject)
}

// A record is no witness against itself, so leaving it out loses nothing.
pub proof fn others_still_corroborate(
  speeds: Speeds,
  all: [Entry],
  others: [Entry],
  subject: Entry,
) {
  require every witness in all { witness == subject or others.has(witness) }
  require is_corroborated(speeds, all, subject)
  claim is_corroborated(speeds, others, subject)
}

pub proof fn more_witnesses_still_show(
  speeds: Speeds,
  few: [Entry],
  many: [Entry],
  subject: Entry,
  cited: [Objection],
) {
  require every witness in few { many.has(witness) }
  require is_shown_impossible(speeds, few, subject, cited)
  claim is_shown_impossible(speeds, many, subject, cited)
}

pub spec fn is_ruled_out_twice(
  speeds: Speeds,
  witnesses: [Entry],
  subject: Entry,
  day: Day,
) -> Bool {
  any a in witnesses {
    any b in witnesses {
      a.stop() != b.stop()
        and rules_out(speeds, a, subject, day)
        and rules_out(speeds, b, subject, day)
    }
  }
}

// Of the objections to `day`, takes the one that lasts longest, and then the nearest and most exact
// in date, since a few close neighbors are the easiest evidence for a person to check.
fn best_objection(raised: [Objection], subject: Entry, day: Day, other_than: Stop?) -> Objection? {
  claim if result is some(best) { raised.has(best) and is_new(best, day, other_than) }
  claim if result is none {
    every objection in raised { not is_new(objection, day, other_than) }
  }

  raised
    .filter(objection => objection.days.has(day) and other_than != objection.witness.stop())
    .min_by(objection => {
      dated = objection.witness.days
      (-objection.days.last, dated.days_from(subject.days) + (dated.last - dated.first))
    })
}

// It's an objection to `day`, from a stop other than the one that's been heard.
spec fn is_new(objection: Objection, day: Day, heard: Stop?) -> Bool {
  objection.days.has(day) and heard != objection.witness.stop()
}
