// Why the search finds the shortest routes, each once. A candidate's length is exactly that of its
// best route, and no two candidates lead to the same one. Every route that isn't found yet begins
// with a candidate, unless enough candidates are at least as short to fill the list without it.
part of search

// ## The shortlist

spec fn Shortlist.is_in_order(self) -> Bool {
  @candidates.size <= @capacity and every j in 0..@candidates.size {
    every i in 0..j { @candidates[i].length <= @candidates[j].length }
  }
}

// Says that some route begins with `steps`, and is no longer than `length`.
spec fn can_finish(graph: Graph, from: Size, steps: [Step], to: Size, length: Int) -> Bool {
  any route: Route {
    graph.is_route(from, route, to) and steps.is_prefix_of(route) and route.size <= length
  }
}

spec fn Shortlist.leads_to_routes(self, graph: Graph, from: Size, to: Size) -> Bool {
  every candidate in @candidates {
    graph.is_path(from, candidate.steps)
      and can_finish(graph, from, candidate.steps, to, candidate.length)
  }
}

spec fn Candidate.begins(self, route: [Step]) -> Bool {
  @steps.is_prefix_of(route) and @length <= route.size
}

spec fn Shortlist.begins(self, route: [Step]) -> Bool {
  any candidate in @candidates { candidate.begins(route) }
}

spec fn Shortlist.count_within(self, length: Int) -> Int {
  @candidates.count(candidate => candidate.length <= length)
}

// Says that the route will be found, unless `room` others are found first that are no longer.
spec fn Shortlist.covers(self, route: [Step], room: Int) -> Bool {
  @begins(route) or @count_within(route.size) >= room
}

spec fn Shortlist.has_gained(self, before: Shortlist, length: Int) -> Bool {
  @count_within(length) >= min(before.count_within(length) + 1, @capacity)
}

// Says that no route begins with both.
spec fn are_apart(a: [Step], b: [Step]) -> Bool {
  any i in 0..min(a.size, b.size) { a[i] != b[i] }
}

spec fn Shortlist.is_apart_from(self, steps: [Step]) -> Bool {
  every candidate in @candidates { are_apart(candidate.steps, steps) }
}

spec fn Shortlist.has_no_overlap(self) -> Bool {
  every j in 0..@candidates.size {
    every i in 0..j { are_apart(@candidates[i].steps, @candidates[j].steps) }
  }
}

spec fn takes_one_of(route: [Step], steps: [Step], exits: [Step]) -> Bool {
  steps.is_prefix_of(route) and route.get(steps.size) is some(next) and exits.has(next)
}

// ## Distances

spec fn marks_visits(is_visited: [Bool], from: Size, steps: [Step]) -> Bool {
  every at in 0..is_visited.size {
    is_visited[at] == (at == from or any step in steps { step.to == at })
  }
}

spec fn distance_of(at: Int, distances: [Int?]) -> Int? { distances.get(at) else none }

spec fn is_nearest_first(queue: [Size], distances: [Int?]) -> Bool {
  (every at in queue { distance_of(at, distances) is not none }) and every j in 0..queue.size {
    every i in 0..j {
      (distance_of(queue[i], distances) else 0) <= (distance_of(queue[j], distances) else 0)
    }
  }
}

// Says that each of the table's neighbors is blocked, or at most one step further from the goal.
spec fn has_spread(graph: Graph, at: Int, is_blocked: [Bool], distances: [Int?]) -> Bool {
  own = distance_of(at, distances) else return false
  0 <= at < graph.exits.size and every step in graph.entries[at] {
    is_blocked.get(step.from) == true
      or (distance_of(step.from, distances) is some(other) and other <= own + 1)
  }
}

// Says that one of the table's neighbors is a step nearer to the goal.
spec fn has_way_down(graph: Graph, at: Int, distances: [Int?]) -> Bool {
  own = distance_of(at, distances) else return false
  0 <= at < graph.exits.size and any step in graph.exits[at] {
    distance_of(step.to, distances) is some(other) and other == own - 1
  }
}

spec fn are_distances(graph: Graph, goal: Size, is_blocked: [Bool], distances: [Int?]) -> Bool {
  is_blocked.size == graph.exits.size
    and distances.size == graph.exits.size
    and distance_of(goal, distances) == 0
    and every at in 0..distances.size {
      if distances[at] is some(own) {
        not is_blocked[at]
          and own >= 0
          and (at == goal or has_way_down(graph, at, distances))
          and has_spread(graph, at, is_blocked, distances)
      }
    }
}

// Says that after `steps`, the route takes one of `exits`, and is as long as the distances say.
spec fn continues(route: [Step], steps: [Step], exits: [Step], distances: [Int?]) -> Bool {
  takes_one_of(route, steps, exits)
    and distance_of(route[steps.size].to, distances) is some(distance)
    and steps.size + 1 + distance <= route.size
}

proof fn next_step_is_offered(
  graph: Graph,
  from: Size,
  route: [Step],
  to: Size,
  steps: [Step],
  is_visited: [Bool],
  distances: [Int?],
) {
  require graph.is_route(from, route, to), steps.is_prefix_of(route), steps.size < route.size
  require are_distances(graph, to, is_visited, distances), marks_visits(is_visited, from, steps)
  claim continues(route, steps, graph.exits[route[steps.size].from], distances)

  reaches_back(graph, from, route, to, steps.size, is_visited, distances)
}

// A search from the goal spreads back along a route for as long as its tables aren't blocked.
proof fn reaches_back(
  graph: Graph,
  from: Size,
  route: [Step],
  to: Size,
  first: Int,
  is_blocked: [Bool],
  distances: [Int?],
) {
  require graph.is_route(from, route, to), 0 <= first < route.size
  require are_distances(graph, to, is_blocked, distances)
  require every i in first..route.size { not is_blocked[route[i].to] }
  claim distances[route[first].to] is some(distance) and first + 1 + distance <= route.size
  decreases route.size - first

  if first + 1 < route.size {
    reaches_back(graph, from, route, to, first + 1, is_blocked, distances)
  }
}

// A path that has passed nothing nearer to the goal can finish by always taking a way down.
proof fn goes_downhill(
  graph: Graph,
  from: Size,
  path: Route,
  to: Size,
  is_blocked: [Bool],
  distances: [Int?],
  distance: Int,
) {
  require graph.is_path(from, path), are_distances(graph, to, is_blocked, distances)
  require path.size > 0, distance_of(path[path.size - 1].to, distances) == distance
  require distance_of(from, distances) is none
  require every step in path { (distance_of(step.to, distances) else distance) >= distance }
  claim can_finish(graph, from, path, to, path.size + distance)
  decreases distance

  here = path[path.size - 1].to
  way_down = graph.exits[here].first_where(step => distance_of(step.to, distances) == distance - 1)
  if here == to {
    graph.path_is_short(from, path)
  } else if way_down is some(down) {
    goes_downhill(graph, from, path + [down], to, is_blocked, distances, distance - 1)
  }
}
