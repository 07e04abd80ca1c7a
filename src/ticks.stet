// What's left to report, once the records that were checked against their labels are ticked off.
// It comes after the review, so a tick has no say in any verdict or correction.
import ./corrections { Correction }
import ./findings { Finding, Suspect, involves, with_witnesses }

// A finding as it's printed. Its suspects get reasons and advice, and `shown` is its table.
pub data Notice { finding: Finding, shown: Set<Size> }

// Returns none if the finding has nobody left to show.
pub fn notice_for(ticked: Set<Size>, whole: Finding) -> Notice? {
  // Reasons and advice are for just the unticked suspects, each with the verdict, the evidence and
  // the corrections that it had.
  claim if result is some(notice) {
    (notice.finding is :doubt(_)) == (whole is :doubt(_))
      and (notice.finding is :blame(_)) == (whole is :blame(_))
      and identical(
        notice.finding.suspects(),
        whole.suspects().filter(suspect => not ticked.has(suspect.entry.record))[..],
      )
  }

  // An unticked suspect is shown with all of its witnesses, whoever else is ticked.
  claim every suspect in whole.suspects() {
    ticked.has(suspect.entry.record)
      or (result is some(notice) and shows_case(notice.shown, suspect))
  }

  // No tick takes an unticked witness out of doubt, or hides a suspect and the one record that's
  // cited against all of its days.
  claim if whole is :doubt(suspects) {
    every suspect in suspects {
      every objection in suspect.cited {
        (ticked.has(objection.witness.record)
            or (result is some(notice) and notice.shown.has(objection.witness.record)))
          and (objection.days != suspect.entry.days
            or (result is some(notice) and shows_case(notice.shown, suspect)))
      }
    }
  }

  // Nor does a tick bring anyone into a finding.
  claim if result is some(notice) {
    every position in notice.shown {
      any suspect in whole.suspects() { involves(suspect, position) }
    }
  }

  // A finding that blames only ticked records goes.
  claim if whole is not :doubt(_) {
    (result is none) == every suspect in whole.suspects() { ticked.has(suspect.entry.record) }
  }

  left = whole.suspects().filter(suspect => not ticked.has(suspect.entry.record))
  notice = match whole {
    :uncovered(_) => Notice { shown: with_witnesses(left), finding: :uncovered(left) }
    :blame(_) => Notice { shown: with_witnesses(left), finding: :blame(left) }
    :doubt(suspects) => Notice {
      shown: still_in_doubt(ticked, suspects, left),
      finding: :doubt(left),
    }
  }

  if notice.shown.is_empty() { none } else { notice }
}

spec fn shows_case(shown: Set<Size>, suspect: Suspect) -> Bool {
  shown.has(suspect.entry.record)
    and every objection in suspect.cited { shown.has(objection.witness.record) }
}

// A label can itself be wrong, so a tick settles no doubt. Two records that can't both be right are
// both shown, and so is whatever puts an unticked one in doubt.
fn still_in_doubt(ticked: Set<Size>, suspects: [Suspect], left: [Suspect]) -> Set<Size> {
  explained = with_witnesses(left)
  staying = suspects.filter(suspect => suspect.cited.any(objection => {
    witness = objection.witness.record
    objection.days == suspect.entry.days or not (ticked.has(witness) or explained.has(witness))
  }))

  with_witnesses((copy left) + staying)
}

pub fn repairs_left(
  ticked: Set<Size>,
  repairs: Map<Size, List<Correction>>,
) -> Map<Size, List<Correction>> {
  claim every position, _ in result { not ticked.has(position) }
  claim every position: Size {
    ticked.has(position) or identical(result.get(position), repairs.get(position))
  }

  var left = copy repairs
  left.retain((position, _) => not ticked.has(position))
  left
}
