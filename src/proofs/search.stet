// Why the search finds the shortest routes, each once. No route begins with the fixed steps of two
// candidates. Every route that isn't found yet begins with those of one that's no longer, unless
// enough candidates are at least as short to fill the list without it.
part of search

// ## The shortlist

spec fn Shortlist.is_in_order(self) -> Bool {
  @candidates.size <= @capacity and every j in 0..@candidates.size {
    every i in 0..j { @candidates[i].route.size <= @candidates[j].route.size }
  }
}

spec fn Shortlist.has_only_routes(self, graph: Graph, from: Size, to: Size) -> Bool {
  every candidate in @candidates { graph.is_route(from, candidate.route, to) }
}

spec fn agree_for(a: [Step], b: [Step], count: Int) -> Bool {
  count <= min(a.size, b.size) and every i in 0..count { a[i] == b[i] }
}

spec fn differ_within(a: [Step], b: [Step], count: Int) -> Bool {
  any i in 0..min(count, min(a.size, b.size)) { a[i] != b[i] }
}

spec fn Candidate.stands_for(self, route: [Step]) -> Bool {
  agree_for(@route, route, @fixed) and @route.size <= route.size
}

spec fn Shortlist.is_full_within(self, length: Int) -> Bool {
  @candidates.size == @capacity
    and every candidate in @candidates { candidate.route.size <= length }
}

// Says that the route will be found, unless the list is filled by others that are no longer.
spec fn Shortlist.covers(self, route: [Step]) -> Bool {
  @is_full_within(route.size) or any candidate in @candidates { candidate.stands_for(route) }
}

// Says that no candidate stands for a route that begins with the first `count` of these steps.
spec fn Shortlist.is_apart_from(self, steps: [Step], count: Int) -> Bool {
  every candidate in @candidates {
    differ_within(candidate.route, steps, min(candidate.fixed, count))
  }
}

spec fn Shortlist.has_no_overlap(self) -> Bool {
  every j in 0..@candidates.size {
    every i in 0..j {
      differ_within(
        @candidates[i].route,
        @candidates[j].route,
        min(@candidates[i].fixed, @candidates[j].fixed),
      )
    }
  }
}

// ## Detours

// Says that `other` begins as `route` does, and leaves it after `at` steps.
spec fn leaves_at(other: [Step], route: [Step], at: Int) -> Bool {
  0 <= at < min(other.size, route.size) and agree_for(other, route, at) and other[at] != route[at]
}

spec fn Candidate.is_detour(self, route: [Step], first: Int) -> Bool {
  @fixed > first and leaves_at(@route, route, @fixed - 1)
}

// Says that the closed tables are just those that the route visits in its first `count` steps.
spec fn closes_first(distances: Distances, from: Size, route: [Step], count: Int) -> Bool {
  count <= route.size and every at, is_closed in distances.is_closed {
    is_closed == (at == from or any i in 0..count { route[i].to == at })
  }
}

// A route that leaves at some step is at least as long as the distances say.
proof fn detour_is_offered(
  graph: Graph,
  from: Size,
  route: [Step],
  at: Int,
  distances: Distances,
  other: [Step],
) {
  require distances.are_exact(graph), closes_first(distances, from, route, at)
  require graph.is_route(from, other, distances.goal), leaves_at(other, route, at)
  claim distances.of(other[at].to) is some(distance) and at + 1 + distance <= other.size

  distances.reaches_back(graph, from, other, at + 1)
}

proof fn detour_is_route(
  graph: Graph,
  from: Size,
  route: [Step],
  at: Int,
  distances: Distances,
  step: Step,
  rest: [Step],
) {
  require distances.are_exact(graph), closes_first(distances, from, route, at)
  require graph.is_path(from, route), 0 <= at < route.size
  require graph.has(step), step.from == route[at].from, distances.is_open(step.to)
  require graph.is_route(step.to, rest, distances.goal)
  require every later in rest { distances.is_open(later.to) }
  claim graph.is_route(from, route[..at] + [step] + rest, distances.goal)
}

// Neither of two routes to one table goes on past it, so they part before either ends.
proof fn routes_part(graph: Graph, from: Size, other: [Step], route: [Step], to: Size, first: Int) {
  require graph.is_route(from, other, to), graph.is_route(from, route, to)
  require other != route, first >= 0, agree_for(other, route, first)
  claim any at in first..route.size { leaves_at(other, route, at) }
  decreases route.size - first

  if other[first] == route[first] { routes_part(graph, from, other, route, to, first + 1) }
}
