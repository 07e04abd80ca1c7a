// What's left to report, once the records that were checked against their labels are ticked off.
// It comes after the review, so a tick has no say in any verdict or correction.
import ./corrections { Correction }
import ./findings { Finding, with_witnesses }

// A finding as it's printed. Its suspects get reasons and advice, and `shown` is its table.
pub data Notice { finding: Finding, shown: Set<Size> }

// Returns none if the finding has nobody left to show.
pub fn notice_for(ticked: Set<Size>, whole: Finding) -> Notice? {
  left = whole.suspects().filter(suspect => not ticked.has(suspect.entry.record))
  notice = match whole {
    :uncovered(_) => Notice { shown: with_witnesses(left), finding: :uncovered(left) }
    :blame(_) => Notice { shown: with_witnesses(left), finding: :blame(left) }
    :doubt(suspects) => Notice { shown: with_witnesses(suspects), finding: whole }
  }

  if notice.shown.is_empty() { none } else { notice }
}

pub fn repairs_left(
  ticked: Set<Size>,
  repairs: Map<Size, List<Correction>>,
) -> Map<Size, List<Correction>> {
  var left = copy repairs
  left.retain((position, _) => not ticked.has(position))
  left
}
