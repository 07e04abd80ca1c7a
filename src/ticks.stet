// What's left to report, once the records that were checked against their labels are ticked off.
// It comes after the review, so a tick has no say in any verdict or correction.
import ./advice { Suspect }
import ./corrections { Correction }
import ./findings { Finding, involves, with_witnesses }

// A finding as it's printed. Its suspects get reasons and advice, and `shown` is its table.
// `reasons_only` has ticked suspects, which get no advice, but whose reasons that table needs.
pub data Notice { finding: Finding, shown: Set<Size>, reasons_only: List<Suspect> }

// Returns none if the finding has nobody left to show.
pub fn notice_for(ticked: Set<Size>, whole: Finding) -> Notice? {
  // Advice is for just the unticked suspects, each with the verdict, the evidence and the
  // corrections that it had.
  claim if result is some(notice) {
    (notice.finding is :doubt(_)) == (whole is :doubt(_))
      and (notice.finding is :blame(_)) == (whole is :blame(_))
      and identical(
        notice.finding.suspects(),
        whole.suspects().filter(suspect => not ticked.has(suspect.entry.record))[..],
      )
  }

  // An unticked suspect is shown with all of its witnesses, whoever else is ticked.
  claim every suspect in whole.suspects() {
    ticked.has(suspect.entry.record)
      or (result is some(notice) and shows_case(notice.shown, suspect))
  }

  // No tick takes an unticked witness out of doubt, or hides a suspect and the one record that's
  // cited against all of its days.
  claim if whole is :doubt(suspects) {
    every suspect in suspects {
      every objection in suspect.cited {
        (ticked.has(objection.witness.record)
            or (result is some(notice) and notice.shown.has(objection.witness.record)))
          and (objection.days != suspect.entry.days
            or (result is some(notice) and shows_case(notice.shown, suspect)))
      }
    }
  }

  // Nor does a tick bring anyone into a finding.
  claim if result is some(notice) {
    every position in notice.shown {
      any suspect in whole.suspects() { involves(suspect, position) }
    }
  }

  // There are always reasons to give. They're about all of the records in the table, and no others.
  claim if result is some(notice) {
    notice.finding.suspects().size + notice.reasons_only.size > 0 and every position: Size {
      notice.shown.has(position)
        == (is_named(notice.finding.suspects(), position)
          or is_named(notice.reasons_only, position))
    }
  }

  // A finding that blames only ticked records goes.
  claim if whole is not :doubt(_) {
    (result is none) == every suspect in whole.suspects() { ticked.has(suspect.entry.record) }
  }

  unticked = whole.suspects().filter(suspect => not ticked.has(suspect.entry.record))
  (finding, ticked_in_doubt): (Finding, List<Suspect>) = match whole {
    :uncovered(_) => (:uncovered(unticked), [])
    :blame(_) => (:blame(unticked), [])
    :doubt(suspects) => (:doubt(unticked), ticked_but_shown(ticked, suspects, unticked))
  }

  shown = with_witnesses(unticked + ticked_in_doubt)
  if shown.is_empty() { return none }
  Notice { finding, shown, reasons_only: with_needed_reasons(unticked, ticked_in_doubt) }
}

spec fn is_named(suspects: [Suspect], position: Size) -> Bool {
  any suspect in suspects { involves(suspect, position) }
}

spec fn shows_case(shown: Set<Size>, suspect: Suspect) -> Bool {
  shown.has(suspect.entry.record)
    and every objection in suspect.cited { shown.has(objection.witness.record) }
}

// A label can itself be wrong, so a tick settles no doubt. Two records that can't both be right are
// both shown, and so is whatever puts an unticked one in doubt.
fn ticked_but_shown(ticked: Set<Size>, suspects: [Suspect], unticked: [Suspect]) -> List<Suspect> {
  already_shown = with_witnesses(unticked)
  suspects.filter(
    suspect => ticked.has(suspect.entry.record) and suspect.cited.any(objection => {
      witness = objection.witness.record
      objection.days == suspect.entry.days
        or not (ticked.has(witness) or already_shown.has(witness))
    })
  )
}

// Each ticked suspect whose reasons name a record that no earlier reason does. The unticked
// suspects' reasons come first.
fn with_needed_reasons(unticked: [Suspect], ticked_in_doubt: [Suspect]) -> List<Suspect> {
  claim every position: Size {
    (is_named(unticked, position) or is_named(result, position))
      == (is_named(unticked, position) or is_named(ticked_in_doubt, position))
  }

  var chosen = List<Suspect>(), named = with_witnesses(unticked)
  for done, suspect in ticked_in_doubt {
    invariant every position: Size {
      named.has(position) == (is_named(unticked, position) or is_named(chosen, position))
    }

    invariant every position: Size {
      named.has(position)
        == (is_named(unticked, position) or is_named(ticked_in_doubt[..done], position))
    }

    its_records = with_witnesses([suspect])
    if not named.has_all(its_records) {
      chosen.push(suspect)
      named.add_all(its_records)
    }
  }

  chosen
}

pub fn unticked_repairs(
  ticked: Set<Size>,
  repairs: Map<Size, List<Correction>>,
) -> Map<Size, List<Correction>> {
  claim every position, _ in result { not ticked.has(position) }
  claim every position: Size {
    ticked.has(position) or identical(result.get(position), repairs.get(position))
  }

  var kept = copy repairs
  kept.retain((position, _) => not ticked.has(position))
  kept
}
