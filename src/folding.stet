// Chooses which lines get a row. All the statements compete for the same page, so a division with
// a lot to explain gets more of it.
import ./lines { Heading, Line }
import ./money { Basis, Cents }
import ./statements { Statement, total_of }

// The smallest page shows the whole company, one division and the rest of them.
pub type RowLimit = Int where it >= 3

// Lines are shown in this order, lowest first. A parent moved at least as much as any of its
// children, so it always comes before them.
type Rank = (Cents, Int)

fn rank(line: Line) -> Rank { (-line.movement, line.heading.order) }

pub fn row_count(page: [Statement]) -> Int { page.sum(each => each.bottom_line.row_count) }

// Whether two statements are the same, apart from what's shown above the bottom line.
spec fn is_alike(a: Statement, b: Statement) -> Bool {
  a.title == b.title
    and a.bottom_line.heading == b.bottom_line.heading
    and a.bottom_line.amounts == b.bottom_line.amounts
}

// `all` begins with the whole company. A row for every division comes before any detail.
pub fn fit(all: [Statement], limit: RowLimit) -> List<Statement> {
  claim row_count(result) <= limit
  claim result.size == min(all.size, limit)
  claim if all.size <= limit {
    every at in 0..all.size { is_alike(result[at], all[at]) }
  }

  // When divisions have to share a row, none of their amounts is lost or counted twice.
  claim if all.size > limit { shares_last_row(result, all) }

  if all.size <= limit { fold_accounts(all, limit) } else { fold_divisions(all, limit) }
}

spec fn shares_last_row(page: [Statement], all: [Statement]) -> Bool {
  page.size >= 2
    and all.size >= 1
    and is_alike(page[0], all[0])
    and every at in 1..page.size - 1 {
      any division in all[1..] { is_alike(page[at], division) }
    }
    and every basis: Basis { total_of(page[1..], basis) == total_of(all[1..], basis) }
}

// Shows the divisions that moved most, and adds up the others on the last row.
fn fold_divisions(all: [Statement], limit: RowLimit) -> List<Statement> {
  require all.size > limit
  claim result.size == limit and row_count(result) == limit
  claim shares_last_row(result, all)

  divisions = all[1..].map(collapsed)
  (shown, rest) = split_divisions(divisions, limit - 2)
  prove every each in shown { each.bottom_line.row_count == 1 }
  prove every basis: Basis { total_of(divisions, basis) == total_of(all[1..], basis) }
  prove every basis: Basis { total_of(shown + rest, basis) == total_of(divisions, basis) } by {
    permutation_sum(shown + rest, divisions, each => each.bottom_line.amounts.on(basis))
  }

  others = added_up(rest)
  spec before = shown
  spec last = others
  page = [collapsed(all[0])] + shown + [others]
  prove page[1..] == before + [last]
  prove every each in page { each.bottom_line.row_count == 1 }
  page
}

// The row that some divisions share.
fn added_up(rest: [Statement]) -> Statement {
  claim result.bottom_line.row_count == 1
  claim every basis: Basis {
    result.bottom_line.amounts.on(basis) == total_of(rest, basis)
  }

  total = Line.total(rest[0].bottom_line.heading, rest.map(division => division.bottom_line))
  Statement { title: "{rest.size} other divisions", bottom_line: total.collapsed() }
}

// Returns the `room` divisions that moved most, in their usual order, and the rest.
fn split_divisions(divisions: [Statement], room: Size) -> (List<Statement>, List<Statement>) {
  require room <= divisions.size
  claim result.0.size == room and is_permutation(result.0 + result.1, divisions)
  claim every shown in result.0 {
    every other in result.1 { other.bottom_line.movement <= shown.bottom_line.movement }
  }

  var shown = divisions.sorted_by(division => rank(division.bottom_line))
  rest = shown.split_off(room)
  shown.sort_by(division => division.bottom_line.heading.order)
  (shown, rest)
}

// Shows the lines that moved most, up to the first that doesn't fit, and folds the rest.
fn fold_accounts(all: [Statement], limit: RowLimit) -> List<Statement> {
  require all.size <= limit
  claim row_count(result) <= limit
  claim result.size == all.size
  claim every at in 0..all.size { is_alike(result[at], all[at]) }

  var ranks = List<Rank>()
  for statement in all { add_ranks(statement.bottom_line, edit ranks) }
  ranks.sort()

  // Showing one more line never saves a row, so the last one that fits can be found by halving.
  var best = all.map(collapsed), low = 0, high = ranks.size
  while low < high {
    middle = (low + high) / 2
    page = all.map(each => Statement { ..each, bottom_line: fold(each.bottom_line, ranks[middle]) })
    if row_count(page) <= limit {
      best = page
      low = middle + 1
    } else {
      high = middle
    }
  }

  best
}

fn collapsed(statement: Statement) -> Statement {
  Statement { title: statement.title, bottom_line: statement.bottom_line.collapsed() }
}

fn add_ranks(line: Line, edit ranks: List<Rank>) {
  for part in line.parts {
    ranks.push(rank(part))
    add_ranks(part, edit ranks)
  }
}

// Keeps the lines up to `last_shown`. Their other siblings share one row after them.
fn fold(line: Line, last_shown: Rank) -> Line {
  claim result.heading == line.heading and result.amounts == line.amounts

  left_out = line.parts.count(part => rank(part) > last_shown)
  if left_out == line.parts.size { return line.collapsed() }

  var shown = List<Line>(), rest = List<Line>()
  for at, part in line.parts {
    invariant is_split_of(line.parts[..at], shown, rest)

    // One line takes no more room under its own name than as a remainder.
    if rank(part) <= last_shown or left_out == 1 {
      shown.push(fold(part, last_shown))
    } else {
      rest.push(part.collapsed())
    }
  }

  if not rest.is_empty() {
    shown.push(Line.total(remainder_heading(rest, line.heading), rest).collapsed())
  }

  Line.total(line.heading, shown)
}

spec fn is_split_of(whole: [Line], some_of: [Line], rest: [Line]) -> Bool {
  whole.sum(line => line.amounts.budget)
      == some_of.sum(line => line.amounts.budget) + rest.sum(line => line.amounts.budget)
    and whole.sum(line => line.amounts.constant)
      == some_of.sum(line => line.amounts.constant) + rest.sum(line => line.amounts.constant)
    and whole.sum(line => line.amounts.actual)
      == some_of.sum(line => line.amounts.actual) + rest.sum(line => line.amounts.actual)
}

// Costs are still shown as a cost when they're folded together. A mix is netted, and is read in
// the same direction as the subtotal that it belongs to.
fn remainder_heading(rest: [Line], parent: Heading) -> Heading {
  first = rest[0].heading
  is_mixed = rest.any(line => line.heading.kind != first.kind)
  names = rest.map(line => line.heading.name).join(", ")
  Heading {
    name: "{rest.size} others{if is_mixed { ", net" } else { "" }}: {names}",
    kind: if is_mixed { parent.kind } else { first.kind },
    role: :remainder,
    order: first.order,
  }
}
