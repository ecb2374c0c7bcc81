// Why no route is shorter than the distances say.
part of distances

// The goal's distance spreads back along a route for as long as its tables are open.
pub proof fn Distances.reaches_back(self, graph: Graph, from: Size, route: [Step], taken: Int) {
  require @are_exact(graph), graph.is_route(from, route, @goal), 0 <= taken <= route.size
  require every i in taken..=route.size { @is_open(table_after(from, route, i)) }
  claim @of(table_after(from, route, taken)) is some(distance) and taken + distance <= route.size
  decreases route.size - taken

  if taken < route.size {
    @reaches_back(graph, from, route, taken + 1)
    prove graph.has(route[taken]) and graph.sources[route[taken].to].has(route[taken].from)
  }
}

pub spec fn table_after(from: Size, route: [Step], taken: Int) -> Int {
  if route.get(taken - 1) is some(step) { step.to } else { from }
}
