// A line of an income statement, with the lines that add up to it.
import ./money { Amounts, Kind, Unrounded }

// A remainder stands for several lines that there was no room to show.
pub type Role = account | subtotal | remainder

// `order` settles which of two lines that explain the same amount is shown first. A parent's is
// always lower than its children's.
pub data Heading { name: Text, kind: Kind, role: Role, order: Int }

pub type Line {
  pub readonly heading: Heading,
  pub readonly amounts: Amounts,
  // The largest own size at or under this line. A subtotal that's on budget can still explain a
  // lot, if large differences cancel out in it.
  pub readonly explains: Unrounded,
  pub readonly parts: List<Line> = [],
  // The rows that it takes to show this line and everything under it.
  pub readonly row_count: Int = 1,
}
  claim @parts.is_empty() or adds_up_to(@parts, @amounts)
  claim @row_count == 1 + @parts.sum(part => part.row_count)
  claim own_size(@amounts) <= @explains and every part in @parts { part.explains <= @explains }
  claim own_size(@amounts) == @explains or any part in @parts { part.explains == @explains }

// The size of a row's operating difference plus the size of its currency difference.
spec fn own_size(amounts: Amounts) -> Int {
  operating = amounts.constant - amounts.budget
  currency = amounts.actual - amounts.constant
  max(operating, -operating) + max(currency, -currency)
}

pub spec fn adds_up_to(parts: [Line], total: Amounts) -> Bool {
  parts.sum(part => part.amounts.budget) == total.budget
    and parts.sum(part => part.amounts.constant) == total.constant
    and parts.sum(part => part.amounts.actual) == total.actual
}

// The claims on `Line` check this against `own_size`, so the two have to stay separate.
fn own_size_of(amounts: Amounts) -> Unrounded {
  operating = amounts.constant - amounts.budget
  currency = amounts.actual - amounts.constant
  operating.abs() + currency.abs()
}

pub fn Line.single(take heading: Heading, amounts: Amounts) -> Line {
  Line { heading, amounts, explains: own_size_of(amounts) }
}

// A line that's the sum of `parts`, and shows them.
pub fn Line.total(take heading: Heading, take parts: List<Line>) -> Line {
  claim adds_up_to(old parts, result.amounts)
  claim result.heading == old heading and result.parts == old parts

  amounts = Amounts {
    budget: parts.sum(part => part.amounts.budget),
    constant: parts.sum(part => part.amounts.constant),
    actual: parts.sum(part => part.amounts.actual),
  }

  explains = max(own_size_of(amounts), parts.map(part => part.explains).max() else 0)
  row_count = 1 + parts.sum(part => part.row_count)
  Line { heading, amounts, explains, parts, row_count }
}

// The same line, on one row, where it explains only its own size.
pub fn Line.collapsed(self) -> Line {
  claim result.amounts == @amounts and result.row_count == 1

  Line.single(@heading, @amounts)
}
