// Matches voucher value to eligible goods, as a cheapest flow from a wallet, through the vouchers
// and the lines, to the bill. There are two networks, and in both a cent costs something if it
// moves from where the old routine would put it.
//
// `pay_the_most` starts where the old routine would stop, and sends unused value on to unpaid
// goods. Value that reaches a line that's paid off can relieve a voucher there, which then pays for
// something else. No voucher ends up paying less, and it takes no notice of paper.
//
// `spend_paper_first` starts with nothing paid, since paper may leave a voucher paying less than it
// did. Here a balance's value has a cost too, so paper is spent before it.
import ./allocation { Allocation, may_pay_for }
import ./basket { Line, Share, Voucher }
import ./flow { Network }
import ./money { Amount }
import ./optimum { Optimum }

// A network's nodes are the vouchers, then the lines, and then these two.
type Nodes { first_line: Size, wallet: Size, bill: Size }

fn Nodes.new(lines: [Line], vouchers: [Voucher]) -> Nodes {
  wallet = vouchers.size + lines.size
  Nodes { first_line: vouchers.size, wallet, bill: wallet + 1 }
}

// The changes that could be made once each voucher has paid for the first lines that it may. That's
// the old routine's spending, but it's replayed and not read from the old receipt, because the
// search for paper also asks about just some of a basket's vouchers, and those have no old receipt.
fn possible_changes(lines: [Line], vouchers: [Voucher], nodes: Nodes) -> Network {
  var network = Network(nodes.bill + 1), unpaid: List<Amount> = lines.map(line => line.amount)
  for payer, voucher in vouchers {
    var unused = voucher.value
    for at, line in lines {
      if not may_pay_for(voucher, line) { continue }
      network.add(payer, nodes.first_line + at, line.amount)

      paid = min(unused, unpaid[at])
      if paid > 0 { network.add(nodes.first_line + at, payer, paid, cost: 1) }
      unused -= paid
      unpaid[at] -= paid
    }

    network.add(nodes.wallet, payer, unused)
  }

  for at, amount in unpaid { network.add(nodes.first_line + at, nodes.bill, amount) }
  network
}

// What a line could send back to a voucher is what that voucher pays toward it.
fn shares(network: Network, nodes: Nodes) -> List<Share> {
  var found = List<Share>()
  for node in nodes.first_line..nodes.wallet {
    for voucher, amount in network.room_from(node) {
      if voucher == nodes.bill { continue }
      found.push(Share { voucher, line: node - nodes.first_line, amount })
    }
  }

  found.sorted_by(share => (share.voucher, share.line))
}

// These vouchers pay all that they can. The search isn't proved, so its answer is checked on every
// call.
pub fn pay_the_most(lines: [Line], vouchers: [Voucher]) -> Optimum {
  claim result.allocation.lines == lines and result.allocation.vouchers == vouchers

  nodes = Nodes(lines, vouchers)
  var network = possible_changes(lines, vouchers, nodes)
  is_reached = network.fill(nodes.wallet, nodes.bill)

  // A voucher that unused value can still reach has nowhere to pass it on.
  var stuck = List<Voucher>()
  for at, voucher in vouchers {
    if is_reached[at] { stuck.push(voucher) }
  }

  allowed = Allocation.checked(lines, vouchers, shares(network, nodes))
    else panic("the matching broke a voucher's rules")
  Optimum.checked(allowed, stuck)
    else panic("the matching stopped before vouchers paid all that they can")
}

// The payments that the offered vouchers could make. A cent is free where the old receipt had it,
// and costs 1 anywhere else. That receipt spent the vouchers that aren't offered too, so a replay
// of just those that are wouldn't do.
fn possible_payments(scanned: Allocation, is_offered: [Bool], nodes: Nodes) -> Network {
  var network = Network(nodes.bill + 1)
  for share in scanned.shares {
    network.add(share.voucher, nodes.first_line + share.line, share.amount)
  }

  // No route has enough lines for its moves to outweigh a cent of a balance.
  balance_cost = scanned.lines.size + 1
  for payer, voucher in scanned.vouchers {
    if not is_offered[payer] { continue }
    network.add(nodes.wallet, payer, voucher.value, if voucher.paper { 0 } else { balance_cost })
    for at, line in scanned.lines {
      if not may_pay_for(voucher, line) { continue }
      network.add(payer, nodes.first_line + at, line.amount, cost: 1)
    }
  }

  for at, line in scanned.lines { network.add(nodes.first_line + at, nodes.bill, line.amount) }
  network
}

// The vouchers that are offered pay all that they can. Paper pays as much of that as it can, and
// then as little as possible moves from where the old routine put it.
pub fn spend_paper_first(scanned: Allocation, is_offered: [Bool]) -> Allocation {
  require is_offered.size == scanned.vouchers.size

  claim result.lines == scanned.lines and result.vouchers == scanned.vouchers

  nodes = Nodes(scanned.lines, scanned.vouchers)
  var network = possible_payments(scanned, is_offered, nodes)
  _ = network.fill(nodes.wallet, nodes.bill)
  Allocation.checked(scanned.lines, scanned.vouchers, shares(network, nodes))
    else panic("the matching broke a voucher's rules")
}
