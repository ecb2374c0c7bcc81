// How far each table is from a goal, without going through the tables that are closed. Opening one
// can only bring others nearer, so it costs just as much as it changes.
import ./graph { Graph }
import ./network { Route, Step }

pub type Distances {
  pub readonly goal: Size,
  pub readonly is_closed: List<Bool>,
  pub readonly steps_left: List<Int?>,  // none if the table is closed, or the goal is out of reach
}

// The goal starts out closed, so it's out of every table's reach.
pub fn Distances.new(graph: Graph, goal: Size, closed: [Size]) -> Distances {
  var is_closed = List.filled(graph.exits.size, false)
  for at in closed { is_closed[at] = true }
  Distances { goal, is_closed, steps_left: List<Int?>.filled(graph.exits.size, none) }
}

pub fn Distances.open(edit self, graph: Graph, opened: Size) {
  @is_closed[opened] = false
  @steps_left[opened] = if opened == @goal { 0 } else { @by_best_exit(graph, opened) else return }

  var queue: List<Size> = [opened], next = 0
  while next < queue.size {
    here = queue[next]
    distance = @steps_left[here] else panic("a queued table has a distance")
    for source in graph.sources[here] {
      if @steps_left[source] is some(known) and known <= distance + 1 { continue }
      if @is_closed[source] { continue }

      @steps_left[source] = distance + 1
      queue.push(source)
    }

    next += 1
  }
}

fn Distances.by_best_exit(self, graph: Graph, start: Size) -> Int? {
  1 + try graph.exits[start].filter_map(step => @steps_left[step.to]).min()
}

// Returns a shortest route from `start` to the goal. The oldest relationship wins a tie.
pub fn Distances.route_from(self, graph: Graph, start: Size) -> Route {
  var route = Route(), here = start
  while here != @goal {
    distance = @steps_left[here] else panic("the goal is within reach")
    step = graph.exits[here].first_where(exit => @steps_left[exit.to] == distance - 1)
      else panic("some neighbor is nearer")
    route.push(step)
    here = step.to
  }

  route
}
