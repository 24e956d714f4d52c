// Sends as much money as possible through a network, at the least cost.
//
// It always takes a cheapest route that has room, which may undo part of an earlier one. graph's
// min_cost_flow won't do, as an Amount doesn't fit in its 32-bit capacities.
import ./money { Amount }

// Each arc has an opposite, which can send back what it has carried, and refunds the cost.
type Arc { to: Size, opposite: Size, room: Amount, cost: Int }

pub type Network { arcs: List<List<Arc>> }  // for each node, the arcs that leave it

// The best route is the cheapest, and then the shortest, so that it can't go round a free loop.
type Distance { cost: Int, length: Int }

Distance is Ordered

pub fn Network.new(nodes: Size) -> Network { Network { arcs: List.filled_by(nodes, _ => []) } }

// The cost is for each cent that the arc carries.
pub fn Network.add(edit self, from: Size, to: Size, room: Amount, cost: Size = 0) {
  require from != to

  @arcs[from].push(Arc { to, opposite: @arcs[to].size, room, cost })
  @arcs[to].push(Arc { to: from, opposite: @arcs[from].size - 1, room: 0, cost: -cost })
}

// How much could still go straight from this node to each of the others.
pub fn Network.room_from(self, node: Size) -> Map<Size, Amount> {
  var room = Map<Size, Amount>()
  for arc in @arcs[node] {
    if arc.room > 0 { room.get_or_insert(arc.to, 0) += arc.room }
  }

  room
}

fn Distance.after(self, arc: Arc) -> Distance {
  Distance { cost: @cost + arc.cost, length: @length + 1 }
}

// A refund can make a longer route cheaper, so a node may be visited again.
fn Network.distances_from(self, source: Size) -> List<Distance?> {
  var distances: List<Distance?> = @arcs.map(_ => none), queue = Deque<(Size, Distance)>()
  start = Distance { cost: 0, length: 0 }
  distances[source] = start
  queue.push_back((source, start))
  while queue.pop_front() is some((node, so_far)) {
    if distances[node] != so_far { continue }  // A better route has been found since.
    for arc in @arcs[node] {
      distance = so_far.after(arc)
      if arc.room == 0 or (distances[arc.to] is some(known) and known <= distance) { continue }
      distances[arc.to] = distance
      queue.push_back((arc.to, distance))
    }
  }

  distances
}

// Sends as much as the narrowest arc allows. The route leaves each of its nodes by the chosen arc.
fn Network.follow(edit self, route: [Size], chosen: [Size]) {
  amount = route.map(node => @arcs[node][chosen[node]].room).min() else panic("a route has an arc")
  for node in route {
    arc = @arcs[node][chosen[node]]
    @arcs[node][chosen[node]].room -= amount
    @arcs[arc.to][arc.opposite].room += amount
  }
}

// Fills every route that's as good as the best, as in Dinic's algorithm. Each node goes through its
// arcs just once, which is what keeps a large network from taking minutes.
fn Network.fill_best_routes(edit self, source: Size, sink: Size, distances: [Distance?]) {
  var chosen: List<Size> = @arcs.map(_ => 0), route: List<Size> = [source]
  while route.last() is some(node) {
    arc = @arcs[node].get(chosen[node]) else {
      _ = route.pop()
      if route.last() is some(before) { chosen[before] += 1 }
      continue
    }

    if arc.room == 0 or distances[arc.to] != distances[node].map(so_far => so_far.after(arc)) {
      chosen[node] += 1
    } else if arc.to == sink {
      @follow(route, chosen)
      route.truncate(1)
    } else {
      route.push(arc.to)
    }
  }
}

// Returns, for each node, whether more could still reach it from the source.
pub fn Network.fill(edit self, source: Size, sink: Size) -> List<Bool> {
  loop {
    distances = @distances_from(source)
    if distances[sink] is none { return distances.map(distance => distance is not none) }
    @fill_best_routes(source, sink, distances)
  }
}
