// Finds the routes between two tables, shortest first.
//
// There can be billions of routes, and as many dead ends. So a partial route is only extended by
// steps from which the goal can still be reached, and the one with the shortest finish goes first.
// That takes one breadth-first search for each step of each route that's found.
import ./network { Network, Route, Step, last_table }

pub data Found { routes: List<Route>, has_more: Bool }

// A partial route, and the length of the shortest route that begins with it.
data Candidate { steps: List<Step>, length: Int }

// Holds the most promising candidates, best first.
data Shortlist { candidates: List<Candidate>, capacity: Size, has_dropped: Bool = false }

// Returns the `limit` shortest routes, or all of them if there are no more than that.
pub fn find_routes(network: Network, from: Size, to: Size, limit: u16) -> Found {
  require from < network.tables.size, to < network.tables.size

  // Each candidate leads to a route, so one more than the limit is enough to settle `has_more`.
  var shortlist = Shortlist {
    candidates: [Candidate { steps: [], length: 0 }],
    capacity: Int(limit) + 1,
  }

  var routes = List<Route>()
  while not shortlist.candidates.is_empty() {
    steps = shortlist.candidates.remove(0).steps
    if last_table(from, steps) != to {
      shortlist.add_extensions(network, from, steps, to)
    } else if routes.size < limit {
      routes.push(steps)
    } else {
      return Found { routes, has_more: true }
    }
  }

  if shortlist.has_dropped {
    panic("a full shortlist leads to more routes than the limit")
  }

  Found { routes, has_more: false }
}

// Adds each way of going one step past `steps` from which `to` can still be reached.
fn Shortlist.add_extensions(edit self, network: Network, from: Size, steps: [Step], to: Size) {
  distances = distances_to(network, to, visited_tables(network, from, steps))
  for step in reverse network.exits[last_table(from, steps)] {
    if distances[step.to] is some(distance) {
      @add(Candidate { steps: steps + [step], length: steps.size + 1 + distance })
    }
  }
}

// The newest wins a tie, so that the search finishes one route before it starts on the next.
fn Shortlist.add(edit self, take candidate: Candidate) {
  at = @candidates.find_where(other => other.length >= candidate.length) else @candidates.size
  @candidates.insert(at, candidate)
  if @candidates.size > @capacity {
    @candidates.truncate(@capacity)
    @has_dropped = true
  }
}

fn visited_tables(network: Network, from: Size, steps: [Step]) -> List<Bool> {
  var is_visited = List.filled(network.tables.size, false)
  is_visited[from] = true
  for step in steps { is_visited[step.to] = true }
  is_visited
}

// Returns how many steps each table is from `goal`, without going through a blocked table.
fn distances_to(network: Network, goal: Size, is_blocked: [Bool]) -> List<Int?> {
  var distances = List<Int?>.filled(network.tables.size, none)
  distances[goal] = 0
  var queue: List<Size> = [goal], next = 0
  while next < queue.size {
    here = queue[next]
    distance = distances[here] else panic("a queued table has a distance")
    for step in network.exits[here] {
      if distances[step.to] is none and not is_blocked[step.to] {
        distances[step.to] = distance + 1
        queue.push(step.to)
      }
    }

    next += 1
  }

  distances
}
