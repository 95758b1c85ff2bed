// How likely two fragments are to belong to the same cell. Scores are exact, so that the totals of
// two cuts can be compared with no rounding.

pub type Total = Decimal(6)
pub type Score = Total where 0 <= it <= 1

pub fn parse(word: Str) -> Score? { Score.of(try Total.read(word)) }

pub fn show(total: Total) -> Text { total.text().without_trailing_zeros() }
