// Chooses which lines get a row. All the statements compete for the same page, so a division with
// a lot to explain gets more of it.
import ./lines { Heading, Line }
import ./money { Cents }
import ./statements { Statement }

// The smallest page shows the whole company, one division and the rest of them.
pub type RowLimit = Int where it >= 3

// Lines are shown in this order, lowest first. A parent moved at least as much as any of its
// children, so it always comes before them.
type Rank = (Cents, Int)

fn rank(line: Line) -> Rank { (-line.movement, line.heading.order) }

pub fn row_count(page: [Statement]) -> Int { page.sum(each => each.bottom_line.row_count) }

// `all` begins with the whole company. A row for every division comes before any detail.
pub fn fit(all: [Statement], limit: RowLimit) -> List<Statement> {
  claim row_count(result) <= limit
  claim if all.size > 0 { result[0].bottom_line.amounts == all[0].bottom_line.amounts }

  if all.size <= limit { fold_accounts(all, limit) } else { fold_divisions(all, limit) }
}

// Shows the divisions that moved most, and adds up the others on the last row.
fn fold_divisions(all: [Statement], limit: RowLimit) -> List<Statement> {
  require all.size > limit
  claim row_count(result) == limit
  claim result[0].bottom_line.amounts == all[0].bottom_line.amounts

  var shown = all[1..].map(collapsed)
  shown.sort_by(division => rank(division.bottom_line))
  rest = shown.split_off(limit - 2).map(division => division.bottom_line)
  shown.sort_by(division => division.bottom_line.heading.order)
  others = Statement {
    title: "{rest.size} other divisions",
    bottom_line: Line.total(rest[0].heading, rest),
  }

  ([all[0]] + shown + [others]).map(collapsed)
}

// Shows the lines that moved most, up to the first that doesn't fit, and folds the rest.
fn fold_accounts(all: [Statement], limit: RowLimit) -> List<Statement> {
  require all.size <= limit
  claim row_count(result) <= limit
  claim result.size == all.size
  claim every at in 0..all.size {
    result[at].bottom_line.amounts == all[at].bottom_line.amounts
  }

  var ranks = List<Rank>()
  for statement in all { add_ranks(statement.bottom_line, edit ranks) }
  ranks.sort()

  // Showing one more line never saves a row, so the last one that fits can be found by halving.
  var best = all.map(collapsed), low = 0, high = ranks.size
  while low < high {
    middle = (low + high) / 2
    page = all.map(each => Statement { ..each, bottom_line: fold(each.bottom_line, ranks[middle]) })
    if row_count(page) <= limit {
      best = page
      low = middle + 1
    } else {
      high = middle
    }
  }

  best
}

fn collapsed(statement: Statement) -> Statement {
  Statement { title: statement.title, bottom_line: statement.bottom_line.collapsed() }
}

fn add_ranks(line: Line, edit ranks: List<Rank>) {
  for part in line.parts {
    ranks.push(rank(part))
    add_ranks(part, edit ranks)
  }
}

// Keeps the lines up to `last_shown`. Their other siblings share one row after them.
fn fold(line: Line, last_shown: Rank) -> Line {
  claim result.amounts == line.amounts

  left_out = line.parts.count(part => rank(part) > last_shown)
  if left_out == line.parts.size { return line.collapsed() }

  var shown = List<Line>(), rest = List<Line>()
  for at, part in line.parts {
    invariant is_split_of(line.parts[..at], shown, rest)

    // One line takes no more room under its own name than as a remainder.
    if rank(part) <= last_shown or left_out == 1 {
      shown.push(fold(part, last_shown))
    } else {
      rest.push(part.collapsed())
    }
  }

  if not rest.is_empty() {
    shown.push(Line.total(remainder_heading(rest, line.heading), rest).collapsed())
  }

  Line.total(line.heading, shown)
}

spec fn is_split_of(whole: [Line], some_of: [Line], rest: [Line]) -> Bool {
  whole.sum(line => line.amounts.budget)
      == some_of.sum(line => line.amounts.budget) + rest.sum(line => line.amounts.budget)
    and whole.sum(line => line.amounts.constant)
      == some_of.sum(line => line.amounts.constant) + rest.sum(line => line.amounts.constant)
    and whole.sum(line => line.amounts.actual)
      == some_of.sum(line => line.amounts.actual) + rest.sum(line => line.amounts.actual)
}

// Costs are still shown as a cost when they're folded together. A mix is netted, and is read in
// the same direction as the subtotal that it belongs to.
fn remainder_heading(rest: [Line], parent: Heading) -> Heading {
  first = rest[0].heading
  is_mixed = rest.any(line => line.heading.kind != first.kind)
  names = rest.map(line => line.heading.name).join(", ")
  Heading {
    name: "{rest.size} others{if is_mixed { ", net" } else { "" }}: {names}",
    kind: if is_mixed { parent.kind } else { first.kind },
    role: :remainder,
    order: first.order,
  }
}
