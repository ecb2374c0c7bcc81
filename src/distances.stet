// How far each table is from a goal, without going through the tables that are closed. Opening one
// can only bring others nearer, so it costs just as much as it changes.
import ./graph { Graph }
import ./network { Route, Step }

part proofs/distances

pub type Distances {
  pub readonly goal: Size,
  pub readonly is_closed: List<Bool>,
  pub readonly steps_left: List<Int?>,  // none if the table is closed, or the goal is out of reach
}

pub spec fn Distances.of(self, at: Int) -> Int? { @steps_left.get(at) else none }
pub spec fn Distances.is_open(self, at: Int) -> Bool { @is_closed.get(at) == false }

// Says that a table with a distance can always step nearer, and that no step gains more than one.
pub spec fn Distances.are_exact(self, graph: Graph) -> Bool {
  @lead_to_goal(graph) and every at in 0..graph.exits.size { @has_spread(graph, at) }
}

spec fn Distances.lead_to_goal(self, graph: Graph) -> Bool {
  @is_closed.size == graph.exits.size
    and @steps_left.size == graph.exits.size
    and @goal < graph.exits.size
    and (if @is_open(@goal) { @of(@goal) == 0 })
    and every at in 0..graph.exits.size {
      if @of(at) is some(own) {
        @is_open(at)
          and own >= 0
          and (at == @goal
            or any step in graph.exits[at] { @of(step.to) is some(other) and other < own })
      }
    }
}

spec fn Distances.has_spread(self, graph: Graph, at: Int) -> Bool {
  own = @of(at) else return true
  0 <= at < graph.sources.size and every source in graph.sources[at] { @is_within(source, own + 1) }
}

spec fn Distances.is_within(self, at: Int, most: Int) -> Bool {
  not @is_open(at) or (@of(at) is some(own) and own <= most)
}

// The goal starts out closed, so it's out of every table's reach.
pub fn Distances.new(graph: Graph, goal: Size, closed: [Size]) -> Distances {
  proved require closed.has(goal)
  claim result.goal == goal and result.are_exact(graph)
  claim every at, is_closed in result.is_closed { is_closed == closed.has(at) }

  var is_closed = List.filled(graph.exits.size, false)
  for at in closed { is_closed[at] = true }
  Distances { goal, is_closed, steps_left: List<Int?>.filled(graph.exits.size, none) }
}

pub fn Distances.open(edit self, graph: Graph, opened: Size) {
  proved require @are_exact(graph), @is_closed.get(opened) == true
  claim @goal == old @goal and @are_exact(graph)
  claim @is_closed == (old @is_closed).with_item_at(opened, false)

  @is_closed[opened] = false
  @steps_left[opened] = if opened == @goal { 0 } else { @by_best_exit(graph, opened) else return }

  var queue: List<Size> = [opened], next = 0
  while next < queue.size {
    // Each table is still in the queue, or has passed its distance on to its sources.
    invariant every at in 0..graph.exits.size { queue[next..].has(at) or @has_spread(graph, at) }

    here = queue[next]
    distance = @steps_left[here] else panic("a queued table has a distance")
    for done, source in graph.sources[here] {
      invariant next < queue.size and queue[next] == here and @of(here) == distance
      invariant @lead_to_goal(graph)
      invariant every at in 0..graph.exits.size { queue[next..].has(at) or @has_spread(graph, at) }
      invariant every earlier in graph.sources[here][..done] { @is_within(earlier, distance + 1) }

      if @steps_left[source] is some(known) and known <= distance + 1 { continue }
      if @is_closed[source] { continue }

      @steps_left[source] = distance + 1
      queue.push(source)
    }

    next += 1
  }
}

fn Distances.by_best_exit(self, graph: Graph, start: Size) -> Int? {
  claim start < graph.exits.size and every step in graph.exits[start] {
    if @of(step.to) is some(other) { result is some(best) and best <= other + 1 }
  }

  claim if result is some(best) {
    any step in graph.exits[start] { @of(step.to) == best - 1 }
  }

  1 + try graph.exits[start].filter_map(step => @steps_left[step.to]).min()
}

// Returns a shortest route from `start` to the goal. The oldest relationship wins a tie.
pub fn Distances.route_from(self, graph: Graph, start: Size) -> Route {
  proved require @are_exact(graph), @of(start) is not none
  claim graph.is_route(start, result, @goal) and @of(start) == result.size
  claim every step in result { @is_open(step.to) }

  var route = Route(), here = start
  while here != @goal {
    invariant graph.is_route(start, route, here)
    invariant @of(here) is some(left)
      and @of(start) == left + route.size
      and every step in route { @of(step.to) is some(passed) and passed >= left }

    distance = @steps_left[here] else panic("the goal is within reach")
    step = graph.exits[here].first_where(exit => @steps_left[exit.to] == distance - 1)
      else panic("some neighbor is nearer")
    route.push(step)
    here = step.to
  }

  route
}
