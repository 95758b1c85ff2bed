// How likely two fragments are to belong to the same cell. Scores are exact, so that the totals of
// two cuts can be compared with no rounding.

pub type Total = Decimal(6)
pub type Score = Total where 0 <= it <= 1

// What a researcher may give a link. If a joined one scored 0, it could be cut for no reason.
pub type Correction = Score where it > 0

pub fn parse(word: Str) -> Score? { Score.of(try Total.read(word)) }

pub fn show(total: Total) -> Text { total.text().without_trailing_zeros() }
