# labelcheck

Finds museum specimen records that were probably copied wrongly from their labels, by comparing each with its collector's other dates, places and field numbers.
