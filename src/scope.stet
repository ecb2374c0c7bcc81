// Which of a network's routes a question is about.
import ./network { Confirmation, Network, Route, Step }
import ./warehouse { Name }

part proofs/scope

// The steps that an engineer lets reports take.
pub data Subject { name: Name, steps: Set<Step>, confirmed: Confirmation }

// The routes that begin with `via`, and take only the subject's steps if there is one.
pub data Scope { subject: Subject? = none, via: Route = [] }

pub spec fn begins_with(route: [Step], via: [Step]) -> Bool {
  via.size <= route.size and every at, step in via { route[at] == step }
}

pub spec fn Scope.has_step(self, step: Step) -> Bool {
  if @subject is some(subject) { subject.steps.has(step) } else { true }
}

pub spec fn Scope.has(self, route: [Step]) -> Bool {
  begins_with(route, @via) and every step in route { @has_step(step) }
}

pub spec fn Scope.is_route(self, network: Network, from: Size, route: [Step], to: Size) -> Bool {
  network.is_route(from, route, to) and @has(route)
}

pub fn Scope.allows_step(self, step: Step) -> Bool {
  claim result == @has_step(step)

  subject = @subject else return true
  subject.steps.has(step)
}

pub fn Scope.allows(self, route: [Step]) -> Bool {
  claim result == @has(route)

  route.first_items(@via.size) == @via and route.all(step => @allows_step(step))
}

// Says that the step doesn't leave a table that `via` leaves another way.
spec fn agrees_with_via(via: [Step], step: Step) -> Bool {
  every own in via {
    if own.from == step.from { own == step }
  }
}

pub spec fn Scope.is_exit(self, step: Step) -> Bool {
  @has_step(step) and agrees_with_via(@via, step)
}

// Returns, for each table, the steps by which the scope's routes may leave it. No route comes back
// to a table, so one that takes only these follows `via` until either of them ends.
pub fn Scope.exits(self, network: Network) -> List<List<Step>> {
  claim result.size == network.exits.size
  claim every at, steps in result {
    steps.all_distinct(step => step) and every step: Step {
      steps.has(step) == (network.exits[at].has(step) and @is_exit(step))
    }
  }

  var exits = network.exits.map(steps => steps.filter(step => @allows_step(step)))
  for done, own in @via {
    invariant every steps in exits { steps.all_distinct(step => step) }
    invariant every at, steps in exits {
      every step: Step {
        steps.has(step)
          == (network.exits[at].has(step)
            and @has_step(step)
            and agrees_with_via(@via[..done], step))
      }
    }

    exits[own.from] = exits[own.from].filter(step => step == own)
  }

  exits
}
