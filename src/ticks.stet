// What's left to report, once the records that were checked against their labels are ticked off.
// It comes after the review, so a tick has no say in any verdict or correction.
import ./corrections { Correction }

pub fn repairs_left(
  ticked: Set<Size>,
  repairs: Map<Size, List<Correction>>,
) -> Map<Size, List<Correction>> {
  var left = copy repairs
  left.retain((position, _) => not ticked.has(position))
  left
}
