import ./money { Money }

const source = 0
const sink = 1

fn network_of(nodes: Size, arcs: [(Size, Size, Amount, Size)]) -> Network {
  var network = Network(nodes)
  for (from, to, room, cost) in arcs { network.add(from, to, room, cost) }
  network
}

test "the cheaper way is filled first, even if it's longer" {
  var network = network_of(4, [(source, 2, 3, 0), (2, sink, 5, 1), (2, 3, 2, 0), (3, sink, 5, 0)])
  expect network.fill(source, sink) == [true, false, false, false]
  expect network.room_from(sink) == Map.of_pairs([(2, 1.00), (3, 2.00)])
}

test "a route that was cheapest is undone if it's in the way" {
  var network = network_of(4, [
    (source, 2, 1, 0),
    (2, 3, 1, 0),
    (3, sink, 1, 0),
    (source, 3, 1, 1),
    (2, sink, 1, 1),
  ])

  _ = network.fill(source, sink)
  expect network.room_from(sink) == Map.of_pairs([(2, 1.00), (3, 1.00)])
  expect network.room_from(2).get(3) == 1.00
}

test "the largest amount can be sent, and what's before the narrowest arc is still reached" {
  most = Money.units(Int.max_value())
  var network = network_of(3, [(source, 2, most, 1), (2, sink, most - 0.01, 1)])
  expect network.fill(source, sink) == [true, false, true]
  expect network.room_from(sink).get(2) == most - 0.01
}

// The first cent goes from 2 by 3 and 4, for 2. The second costs 5 if it goes straight to the sink,
// but 3 - 2 + 3 if it goes by 4, back to 3 and on.
test "undoing a route refunds its cost" {
  first: List<(Size, Size, Amount, Size)> = [(2, 3, 0.01, 0), (3, 4, 0.01, 2), (4, sink, 0.01, 0)]
  var network = network_of(
    5,
    first + [(source, 2, 0.02, 0), (2, sink, 0.01, 5), (2, 4, 0.01, 3), (3, sink, 0.01, 3)],
  )

  _ = network.fill(source, sink)
  expect network.room_from(sink) == Map.of_pairs([(3, 0.01), (4, 0.01)])
}
