// Which of a network's routes a question is about.
import ./network { Network, Step }
import ./warehouse { Name }

// The steps that an engineer lets reports take. The network's first `known_count` relationships
// were registered when they were saved.
pub data Subject { name: Name, steps: Set<Step>, known_count: Size }

// With no subject, a route may take any step.
pub data Scope { subject: Subject? = none }

pub spec fn Scope.has_step(self, step: Step) -> Bool {
  if @subject is some(subject) { subject.steps.has(step) } else { true }
}

pub spec fn Scope.has(self, route: [Step]) -> Bool {
  every step in route { @has_step(step) }
}

pub spec fn Scope.is_route(self, network: Network, from: Size, route: [Step], to: Size) -> Bool {
  network.is_route(from, route, to) and @has(route)
}

pub fn Scope.allows_step(self, step: Step) -> Bool {
  claim result == @has_step(step)

  subject = @subject else return true
  subject.steps.has(step)
}

pub fn Scope.allows(self, route: [Step]) -> Bool {
  claim result == @has(route)

  route.all(step => @allows_step(step))
}
