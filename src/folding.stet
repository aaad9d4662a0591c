// Chooses which lines get a row. All the statements compete for the same page, so a division with
// a lot to explain gets more of it.
import ./ledger { Ledger }
import ./lines { Heading, Line }
import ./money { Basis, Unrounded }
import ./statements { Statement, has_whole_ledger, total_of }
import ./wording

// The smallest page shows the whole company, one division and the rest of them.
pub type RowLimit = Int where it >= 3

// Lines are shown in this order, lowest first. A parent explains at least as much as any of its
// children, even if it's on budget itself, so it always comes before them.
type Rank = (Unrounded, Int)

fn rank(line: Line) -> Rank { (-line.explains, line.heading.order) }

pub fn row_count(page: [Statement]) -> Int { page.sum(each => each.bottom_line.row_count) }

// Whether two statements are the same, apart from what's shown above the bottom line.
spec fn is_alike(a: Statement, b: Statement) -> Bool {
  a.title == b.title
    and a.bottom_line.heading == b.bottom_line.heading
    and a.bottom_line.amounts == b.bottom_line.amounts
}

// Whether `shown` is `whole` folded at `cutoff`. Each part that explains more than that has a row,
// and one that explains less has a row only if there's no other like it to share one with.
spec fn is_cut_at(shown: Line, whole: Line, cutoff: Int) -> Bool {
  small_parts = whole.parts.count(part => part.explains < cutoff)
  shown.heading == whole.heading
    and shown.amounts == whole.amounts
    and every part in whole.parts {
      part.explains <= cutoff or any row in shown.parts { is_cut_at(row, part, cutoff) }
    }
    and every row in shown.parts {
      is_remainder(row) or any part in whole.parts {
        is_cut_at(row, part, cutoff) and (part.explains >= cutoff or small_parts <= 1)
      }
    }
}

spec fn is_remainder(row: Line) -> Bool { row.heading.role == :remainder and row.parts.is_empty() }

spec data Cutoff { size: Int }

spec fn is_page_cut_at(page: [Statement], all: [Statement], cutoff: Cutoff) -> Bool {
  page.size == all.size and every at in 0..all.size {
    is_cut_at(page[at].bottom_line, all[at].bottom_line, cutoff.size)
  }
}

// `all` begins with the whole company. A row for every division comes before any detail.
pub fn fit(all: [Statement], limit: RowLimit) -> List<Statement> {
  // This doesn't call `row_count`, where a slip would change the claim along with the code.
  claim result.sum(each => each.bottom_line.row_count) <= limit
  claim result.size == min(all.size, limit)
  claim if all.size <= limit {
    every at in 0..all.size { is_alike(result[at], all[at]) }
  }

  // One cutoff holds for the whole page, so nothing is folded to make room for something smaller.
  claim if all.size <= limit {
    any cutoff: Cutoff { is_page_cut_at(result, all, cutoff) }
  }

  // When divisions have to share a row, none of their amounts is lost or counted twice.
  claim if all.size > limit { shares_last_row(result, all) }
  claim every books: Ledger {
    if has_whole_ledger(all, books) { has_whole_ledger(result, books) }
  }

  if all.size <= limit { fold_accounts(all, limit) } else { fold_divisions(all, limit) }
}

spec fn shares_last_row(page: [Statement], all: [Statement]) -> Bool {
  page.size >= 2
    and all.size >= 1
    and is_alike(page[0], all[0])
    and every at in 1..page.size - 1 {
      any division in all[1..] { is_alike(page[at], division) }
    }
    and every basis: Basis { total_of(page[1..], basis) == total_of(all[1..], basis) }
}

// Shows the divisions whose bottom lines have the largest own size, and adds up the others on the
// last row. They're collapsed before they're ranked, since nothing under a bottom line will be
// seen.
fn fold_divisions(all: [Statement], limit: RowLimit) -> List<Statement> {
  require all.size > limit
  claim result.size == limit and row_count(result) == limit
  claim shares_last_row(result, all)

  divisions = all[1..].map(collapsed)
  (shown, rest) = split_divisions(divisions, limit - 2)
  prove every each in shown { each.bottom_line.row_count == 1 }
  prove every basis: Basis { total_of(divisions, basis) == total_of(all[1..], basis) }
  prove every basis: Basis { total_of(shown + rest, basis) == total_of(divisions, basis) }

  others = added_up(rest)
  spec division_rows = shown + [others]
  page = [collapsed(all[0])] + shown + [others]
  prove page[1..] == division_rows
  page
}

// The row that some divisions share.
fn added_up(rest: [Statement]) -> Statement {
  claim result.bottom_line.row_count == 1
  claim every basis: Basis {
    result.bottom_line.amounts.on(basis) == total_of(rest, basis)
  }

  total = Line.total(rest[0].bottom_line.heading, rest.map(division => division.bottom_line))
  Statement { title: "{rest.size} other divisions", bottom_line: total.collapsed() }
}

// Returns the `room` divisions that explain most, in their usual order, and the rest.
fn split_divisions(divisions: [Statement], room: Size) -> (List<Statement>, List<Statement>) {
  require room <= divisions.size
  claim result.0.size == room and is_permutation(result.0 + result.1, divisions)
  claim every shown in result.0 {
    every other in result.1 { other.bottom_line.explains <= shown.bottom_line.explains }
  }

  var shown = divisions.sorted_by(division => rank(division.bottom_line))
  rest = shown.split_off(room)
  shown.sort_by(division => division.bottom_line.heading.order)
  (shown, rest)
}

// Shows the lines that explain most, up to the first that doesn't fit, and folds the rest.
fn fold_accounts(all: [Statement], limit: RowLimit) -> List<Statement> {
  require all.size <= limit
  claim row_count(result) <= limit
  claim result.size == all.size
  claim every at in 0..all.size { is_alike(result[at], all[at]) }
  claim any cutoff: Cutoff { is_page_cut_at(result, all, cutoff) }

  var ranks = List<Rank>()
  for statement in all { add_ranks(statement.bottom_line, edit ranks) }
  ranks.sort()

  // Showing one more line never saves a row, so the last one that fits can be found by halving.
  var best = all.map(collapsed), low = 0, high = ranks.size
  spec var best_cutoff = Cutoff { size: 1 << 127 }
  while low < high {
    // The best page so far is cut at the last line that fitted, or above every line if none has.
    invariant is_page_cut_at(best, all, best_cutoff)

    middle = (low + high) / 2
    page = all.map(each => Statement { ..each, bottom_line: fold(each.bottom_line, ranks[middle]) })
    if row_count(page) <= limit {
      best = page
      spec best_cutoff = Cutoff { size: -ranks[middle].0 }
      low = middle + 1
    } else {
      high = middle
    }
  }

  best
}

fn collapsed(statement: Statement) -> Statement {
  Statement { title: statement.title, bottom_line: statement.bottom_line.collapsed() }
}

fn add_ranks(line: Line, edit ranks: List<Rank>) {
  for part in line.parts {
    ranks.push(rank(part))
    add_ranks(part, edit ranks)
  }
}

// Keeps the lines up to `last_shown`. Their other siblings share one row after them.
fn fold(line: Line, last_shown: Rank) -> Line {
  claim result.heading == line.heading and result.amounts == line.amounts
  claim is_cut_at(result, line, -last_shown.0)

  spec cutoff = -last_shown.0
  left_out = line.parts.count(part => rank(part) > last_shown)
  prove line.parts.count(part => part.explains < cutoff) <= left_out
  if left_out == line.parts.size { return line.collapsed() }

  var shown = List<Line>(), rest = List<Line>()
  for at, part in line.parts {
    invariant is_split_of(line.parts[..at], shown, rest)
    invariant every done in line.parts[..at] {
      done.explains <= cutoff or any row in shown { is_cut_at(row, done, cutoff) }
    }

    invariant every row in shown {
      any done in line.parts {
        is_cut_at(row, done, cutoff) and (done.explains >= cutoff or left_out == 1)
      }
    }

    // One line takes no more room under its own name than as a remainder.
    if rank(part) <= last_shown or left_out == 1 {
      shown.push(fold(part, last_shown))
    } else {
      rest.push(part.collapsed())
    }
  }

  if not rest.is_empty() {
    shown.push(Line.total(remainder_heading(rest, line.heading), rest).collapsed())
  }

  Line.total(line.heading, shown)
}

spec fn is_split_of(whole: [Line], some_of: [Line], rest: [Line]) -> Bool {
  whole.sum(line => line.amounts.budget)
      == some_of.sum(line => line.amounts.budget) + rest.sum(line => line.amounts.budget)
    and whole.sum(line => line.amounts.constant)
      == some_of.sum(line => line.amounts.constant) + rest.sum(line => line.amounts.constant)
    and whole.sum(line => line.amounts.actual)
      == some_of.sum(line => line.amounts.actual) + rest.sum(line => line.amounts.actual)
}

// Costs are still shown as a cost when they're folded together. A mix is netted, and is read in
// the same direction as the subtotal that it belongs to.
fn remainder_heading(rest: [Line], parent: Heading) -> Heading {
  first = rest[0].heading
  is_mixed = rest.any(line => line.heading.kind != first.kind)
  names = rest.map(line => wording.isolated(line.heading.name)).join(", ")
  Heading {
    name: "{rest.size} others{if is_mixed { ", net" } else { "" }}: {names}",
    kind: if is_mixed { parent.kind } else { first.kind },
    role: :remainder,
    order: first.order,
  }
}
