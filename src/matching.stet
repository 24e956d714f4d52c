// Matches voucher value to eligible goods so that vouchers pay as much as possible.
//
// This is a maximum flow, found by shortest augmenting paths. It doesn't use graph's max_flow,
// which has 32-bit capacities and can't start from a given flow.
import ./allocation { Allocation, may_pay_for }
import ./basket { Line, Share, Voucher }
import ./money { Amount }
import ./optimum { Optimum }

// A voucher pays more toward a line.
type Step { voucher: Size, line: Size }

// Steps that put more of the first step's voucher to use. Each later step's voucher is relieved of
// the line before, and moves that value to its own line. The last line isn't paid off yet.
type Route = List<Step>

type Search {
  eligible: List<List<Size>>,       // for each voucher, the lines that it may pay for
  unused: List<Amount>,             // for each voucher
  unpaid: List<Amount>,             // for each line
  payers: List<Map<Size, Amount>>,  // for each line, the vouchers that pay something toward it

  // Vouchers whose goods are all paid off, and by stuck vouchers alone. No route leads through one.
  stuck: Set<Size> = Set(),
}

fn eligible_lines(voucher: Voucher, lines: [Line]) -> List<Size> {
  var found = List<Size>()
  for at, line in lines {
    if may_pay_for(voucher, line) { found.push(at) }
  }

  found
}

fn Search.new(lines: [Line], vouchers: [Voucher]) -> Search {
  Search {
    eligible: vouchers.map(voucher => eligible_lines(voucher, lines)),
    unused: vouchers.map(voucher => voucher.value),
    unpaid: lines.map(line => line.amount),
    payers: lines.map(_ => Map<Size, Amount>()),
  }
}

fn Search.paid(self, voucher: Size, line: Size) -> Amount { @payers[line].get(voucher) else 0 }

fn Search.pay(edit self, voucher: Size, line: Size, amount: Amount) {
  @unused[voucher] -= amount
  @unpaid[line] -= amount
  @payers[line].get_or_insert(voucher, 0) += amount
}

fn Search.take_back(edit self, voucher: Size, line: Size, amount: Amount) {
  @unused[voucher] += amount
  @unpaid[line] += amount
  left = @paid(voucher, line) - amount
  if left > 0 { @payers[line][voucher] = left } else { _ = @payers[line].swap_remove(voucher) }
}

fn Search.pay_first_lines(edit self, voucher: Size) {
  for line in copy @eligible[voucher] {
    amount = min(@unused[voucher], @unpaid[line])
    if amount > 0 { @pay(voucher, line, amount) }
  }
}

fn route_ending_with(last: Step, relieved_by: Map<Size, Step>) -> Route {
  var route: Route = [last]
  while relieved_by.get(route[route.size - 1].voucher) is some(earlier) { route.push(earlier) }
  route.reversed()
}

// Searches breadth first. If there's no route, every voucher that the search reached is stuck.
fn Search.find_route(edit self, start: Size) -> Route? {
  var reached: List<Size> = [start], next = 0
  var relieved_by = Map<Size, Step>(), is_seen = List.filled(@unpaid.size, false)
  while reached.get(next) is some(voucher) {
    next += 1
    for line in @eligible[voucher] {
      if is_seen[line] { continue }
      is_seen[line] = true
      step = Step { voucher, line }
      if @unpaid[line] > 0 { return route_ending_with(step, relieved_by) }

      for payer, _ in @payers[line] {
        if payer == start or relieved_by.has(payer) or @stuck.has(payer) { continue }
        relieved_by[payer] = step
        reached.push(payer)
      }
    }
  }

  @stuck.extend(reached)
  none
}

// Moves as much value along the route as its narrowest point allows.
fn Search.follow(edit self, route: [Step]) {
  var amount = min(@unused[route[0].voucher], @unpaid[route[route.size - 1].line])
  for at in 1..route.size {
    amount = min(amount, @paid(route[at].voucher, route[at - 1].line))
  }

  for at in 1..route.size { @take_back(route[at].voucher, route[at - 1].line, amount) }
  for step in route { @pay(step.voucher, step.line, amount) }
}

fn Search.shares(self) -> List<Share> {
  var shares = List<Share>()
  for line, payers in @payers {
    for voucher, amount in payers { shares.push(Share { voucher, line, amount }) }
  }

  shares.sorted_by(share => (share.voucher, share.line))
}

// Starts where the old routine stopped, and moves value only to make room for more. So the two
// receipts differ only where the old one lost something, and no voucher pays less than it did.
fn search(lines: [Line], vouchers: [Voucher]) -> Search {
  var state = Search(lines, vouchers)
  for voucher in 0..vouchers.size { state.pay_first_lines(voucher) }
  for voucher in 0..vouchers.size {
    while state.unused[voucher] > 0 and state.find_route(voucher) is some(route) {
      state.follow(route)
    }
  }

  state
}

// The search isn't proved, so its answer is checked on every call.
pub fn allocate(lines: [Line], vouchers: [Voucher]) -> Optimum {
  claim result.allocation.lines == lines and result.allocation.vouchers == vouchers

  found = search(lines, vouchers)
  allowed = Allocation.checked(lines, vouchers, found.shares())
    else panic("the matching broke a voucher's rules")
  Optimum.checked(allowed, found.stuck.map(at => vouchers[at]))
    else panic("the matching stopped before vouchers paid all that they can")
}
