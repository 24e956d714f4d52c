// Sends as much money as possible through a network, at the least cost.
//
// It always takes a cheapest route that has room, which may undo part of an earlier one. graph's
// min_cost_flow won't do, as an Amount doesn't fit in its 32-bit capacities.
import ./money { Amount }

// Each arc has an opposite, which can send back what it has carried, and refunds the cost.
type Arc { to: Size, opposite: Size, room: Amount, cost: Int }

pub type Network { arcs: List<List<Arc>> }  // for each node, the arcs that leave it

// The last arc of the cheapest route to a node, and that route's cost.
type Arrival { cost: Int, from: Size, arc: Size }

pub fn Network.new(nodes: Size) -> Network { Network { arcs: List.filled_by(nodes, _ => []) } }

// The cost is for each cent that the arc carries.
pub fn Network.add(edit self, from: Size, to: Size, room: Amount, cost: Size = 0) {
  require from != to

  @arcs[from].push(Arc { to, opposite: @arcs[to].size, room, cost })
  @arcs[to].push(Arc { to: from, opposite: @arcs[from].size - 1, room: 0, cost: -cost })
}

// How much could still go straight from this node to each of the others.
pub fn Network.room_from(self, node: Size) -> Map<Size, Amount> {
  var room = Map<Size, Amount>()
  for arc in @arcs[node] {
    if arc.room > 0 { room.get_or_insert(arc.to, 0) += arc.room }
  }

  room
}

// A refund can make a longer route cheaper, so a node may be visited again.
fn Network.cheapest_routes(self, source: Size) -> List<Arrival?> {
  var arrivals: List<Arrival?> = @arcs.map(_ => none), queue = Deque<(Size, Int)>()
  arrivals[source] = Arrival { cost: 0, from: source, arc: 0 }
  queue.push_back((source, 0))
  while queue.pop_front() is some((from, so_far)) {
    for at, arc in @arcs[from] {
      cost = so_far + arc.cost
      if arc.room == 0 or (arrivals[arc.to] is some(known) and known.cost <= cost) { continue }
      arrivals[arc.to] = Arrival { cost, from, arc: at }
      queue.push_back((arc.to, cost))
    }
  }

  arrivals
}

// Sends as much along the route as its narrowest arc allows.
fn Network.follow(edit self, route: [Arrival]) {
  amount = route.map(step => @arcs[step.from][step.arc].room).min() else panic("a route has an arc")
  for step in route {
    arc = @arcs[step.from][step.arc]
    @arcs[step.from][step.arc].room -= amount
    @arcs[arc.to][arc.opposite].room += amount
  }
}

// Returns, for each node, whether more could still reach it from the source.
pub fn Network.fill(edit self, source: Size, sink: Size) -> List<Bool> {
  loop {
    arrivals = @cheapest_routes(source)
    if arrivals[sink] is none { return arrivals.map(arrival => arrival is not none) }

    var route = List<Arrival>(), node = sink
    while node != source {
      step = arrivals[node] else panic("a route leads back to the source")
      route.push(step)
      node = step.from
    }

    @follow(route)
  }
}
