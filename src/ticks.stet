// What's left to report, once the records that were checked against their labels are ticked off.
// It comes after the review, so a tick has no say in any verdict or correction.
import ./corrections { Correction }
import ./findings { Finding, Suspect, with_witnesses }

// A finding as it's printed. Its suspects get reasons and advice, and `shown` is its table.
pub data Notice { finding: Finding, shown: Set<Size> }

// Returns none if the finding has nobody left to show.
pub fn notice_for(ticked: Set<Size>, whole: Finding) -> Notice? {
  left = whole.suspects().filter(suspect => not ticked.has(suspect.entry.record))
  notice = match whole {
    :uncovered(_) => Notice { shown: with_witnesses(left), finding: :uncovered(left) }
    :blame(_) => Notice { shown: with_witnesses(left), finding: :blame(left) }
    :doubt(suspects) => Notice {
      shown: still_in_doubt(ticked, suspects, left),
      finding: :doubt(left),
    }
  }

  if notice.shown.is_empty() { none } else { notice }
}

// A label can itself be wrong, so a tick settles no doubt. Two records that can't both be right are
// both shown, and so is whatever puts an unticked one in doubt.
fn still_in_doubt(ticked: Set<Size>, suspects: [Suspect], left: [Suspect]) -> Set<Size> {
  explained = with_witnesses(left)
  staying = suspects.filter(suspect => suspect.cited.any(objection => {
    witness = objection.witness.record
    objection.days == suspect.entry.days or not (ticked.has(witness) or explained.has(witness))
  }))

  with_witnesses((copy left) + staying)
}

pub fn repairs_left(
  ticked: Set<Size>,
  repairs: Map<Size, List<Correction>>,
) -> Map<Size, List<Correction>> {
  var left = copy repairs
  left.retain((position, _) => not ticked.has(position))
  left
}
