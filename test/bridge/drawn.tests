// The ledgers that the bridge's rules are tried on.
import percentages { Fraction, Row }
import random

// There are few names and small numbers, so that rows often share a product or cancel out.
pub type Name = Int where 0 <= it <= 4
pub type Top = Int where -4 <= it <= 12
pub type Bottom = Int where 1 <= it <= 3
pub data Entry { name: Name, quantity: (Top, Bottom), amount: (Top, Bottom) }

pub fn Entry.row(self) -> Row {
  Row("{@name}", Fraction(@quantity.0, @quantity.1), Fraction(@amount.0 - 3, @amount.1))
}

pub fn rows_of(entries: [Entry]) -> List<Row> { entries.map(entry => entry.row()) }

// Cuts each piece out of one of the rows, as a row of its own, and then shuffles them all.
pub fn scattered(take rows: List<Row>, pieces: [Entry], edit rng: random.Rng) -> List<Row> {
  if rows.is_empty() { return rows }
  for piece in rows_of(pieces) {
    at = rng.below(rows.size)
    whole = copy rows[at]
    rows[at] =
      Row(whole.name, whole.quantity.minus(piece.quantity), whole.amount.minus(piece.amount))
    rows.push(Row { ..piece, name: whole.name })
  }

  rng.shuffle(edit rows)
  rows
}
