// The account tree, which every division shares.
import ./input { Problem, Record }
import ./money { Kind }

part proofs/accounts

// The tree is walked by recursion, so a deeper one is refused before it can overflow the stack.
const max_levels = 1000

pub data Account {
  id: Text,
  name: Text,
  kind: Kind,
  line: Int,  // in the accounts file, whose order isn't the chart's
  level: Int = 0,
  children: List<Size> = [],  // positions in the chart, in the file's order
}

// The accounts are listed level by level, so the bottom line is first and a parent always comes
// before its children.
pub type Chart {
  pub readonly accounts: List<Account>,
  positions: Map<Text, Size>,
  parents: ProofOnly<List<Size>>,  // the bottom line's is itself
}
  claim is_tree(@accounts, @parents)

// Each account but the first is listed once as a child, under its parent, which comes before it.
spec fn is_tree(accounts: [Account], parents: [Size]) -> Bool {
  accounts.size > 0
    and parents.size == accounts.size
    and every at in 1..accounts.size {
      parents[at] < at and accounts[parents[at]].children.count_of(at) == 1
    }
    and every at, account in accounts {
      every child in account.children { 0 < child < accounts.size and parents[child] == at }
    }
}

pub spec fn Chart.is_leaf(self, at: Size) -> Bool {
  at < @accounts.size and @accounts[at].children.is_empty()
}

// Whether `account` is `top`, or is anywhere under it.
pub spec fn Chart.is_at_or_under(self, account: Size, top: Size) -> Bool {
  decreases account
  claim if result { top <= account }

  account == top or (0 < account < @accounts.size and @is_at_or_under(@parents[account], top))
}

pub fn Chart.find(self, id: Str) -> Size? { try @positions.get(id) }

// The names that more than one account has.
pub fn Chart.shared_names(self) -> Set<Text> {
  var seen = Set<Text>(), repeated = Set<Text>()
  for account in @accounts {
    if seen.has(account.name) { repeated.add(account.name) } else { seen.add(account.name) }
  }

  repeated
}

data Declared { id: Text, parent: Text?, name: Text, kind: Kind, line: Int }

fn Declared.at_level(self, level: Int) -> Account {
  Account { id: @id, name: @name, kind: @kind, line: @line, level }
}

fn declared_in(record: Record) -> Declared {
  id = record.required("account")

  // A kind isn't inherited. A cost whose kind was forgotten would then pass for an income.
  kind = Kind.from_name(record.required("kind").lower_ascii())
    else fail record.problem("the kind has to be income or expense")

  name = record.optional("name") else id
  Declared { id, parent: record.optional("parent"), name, kind, line: record.line }
}

pub fn parse(text: Str) -> Chart {
  var declared = Map<Text, Declared>()
  input.each_record(text, ["account", "name", "parent", "kind"], record => {
    account = declared_in(record)
    if declared.get(account.id) is some(first) {
      fail record.problem("the account '{account.id}' is already on line {first.line}")
    }

    declared[account.id] = account
  })

  chart = arrange(declared)
  for id, account in declared {
    if chart.find(id) is none {
      fail Problem { line: account.line, message: "the parents of '{id}' go round in a circle" }
    }
  }

  chart
}

// Lists the accounts that can be reached from the bottom line.
fn arrange(declared: Map<Text, Declared>) -> Chart {
  children = children_by_parent(declared)
  root = bottom_line(declared)
  var ids: List<Text> = [root.id]
  var accounts: List<Account> = [root.at_level(0)]
  var positions = Map<Text, Size>()
  var parents: ProofOnly<List<Size>> = proof_only([0])
  while positions.size < ids.size {
    invariant is_tree(accounts, parents) and ids.size == accounts.size

    at = positions.size
    positions[ids[at]] = at
    below = children.get(ids[at]) else continue
    level = accounts[at].level + 1
    for child in below {
      // Each child goes at the end, after its parent, so the list is still a tree.
      invariant is_tree(accounts, parents) and at < ids.size == accounts.size

      if level >= max_levels {
        fail Problem { line: child.line, message: "the tree has more than {max_levels} levels" }
      }

      accounts[at].children.push(ids.size)
      parents = proof_only(parents + [at])
      ids.push(child.id)
      accounts.push(child.at_level(level))
    }
  }

  Chart { accounts, positions, parents }
}

fn children_by_parent(declared: Map<Text, Declared>) -> Map<Text, List<Declared>> {
  var children = Map<Text, List<Declared>>()
  for _, account in declared {
    parent = account.parent else continue
    if not declared.has(parent) {
      fail Problem { line: account.line, message: "the parent '{parent}' isn't an account" }
    }

    children.get_or_insert(parent, []).push(account)
  }

  children
}

fn bottom_line(declared: Map<Text, Declared>) -> Declared {
  match declared.values().filter(account => account.parent is none) {
    [only] => only
    [] => fail Problem { message: "one account, the bottom line, has to have no parent" }
    [first, second, ..] => fail Problem {
      line: second.line,
      message: "'{second.id}' needs a parent, since '{first.id}' is already the bottom line",
    }
  }
}
