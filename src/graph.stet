// The steps of a network that are in scope, and risk no more than is asked. That's all that a
// search needs to know.
import ./joins { allows_none, allows_several, matches_of }
import ./network { Network, Step, is_chain, repeats_no_table }
import ./scope { Scope }

// The worst that a step may do to the rows. Each takes in the ones before it.
pub type Risk = no_harm | loss | multiplication

pub spec fn is_within(network: Network, step: Step, risk: Risk) -> Bool {
  match risk {
    :no_harm => not allows_several(network, step) and not allows_none(network, step)
    :loss => not allows_several(network, step)
    :multiplication => true
  }
}

fn Risk.admits(self, network: Network, step: Step) -> Bool {
  claim result == is_within(network, step, self)

  match self {
    :no_harm => matches_of(network, step) is :exactly_one
    :loss => not matches_of(network, step).may_multiply
    :multiplication => true
  }
}

// A step may be safe one way and not the other, so a table's sources aren't where its exits lead.
pub type Graph {
  pub readonly exits: List<List<Step>>,    // for each table, the steps that leave it
  pub readonly sources: List<List<Size>>,  // and the tables from which a step reaches it
}
  claim @sources.size == @exits.size
  claim every at, steps in @exits {
    every step in steps {
      step.from == at and step.to < @exits.size and @sources[step.to].has(at)
    }
  }
  claim every at, tables in @sources {
    every source in tables {
      source < @exits.size and any step in @exits[source] { step.to == at }
    }
  }
  claim every steps in @exits { steps.all_distinct(step => step) }

pub fn Graph.new(network: Network, scope: Scope, risk: Risk) -> Graph {
  claim result.exits.size == network.tables.size
  claim every step: Step {
    result.has(step)
      == (network.is_registered(step) and scope.is_exit(step) and is_within(network, step, risk))
  }

  exits = scope.exits(network).map(steps => steps.filter(step => risk.admits(network, step)))
  var sources = List.filled(exits.size, List<Size>())
  for at, steps in exits {
    for step in steps { sources[step.to].push(at) }
  }

  Graph { exits, sources }
}

pub spec fn Graph.has(self, step: Step) -> Bool {
  step.from < @exits.size and @exits[step.from].has(step)
}

pub spec fn Graph.is_path(self, from: Size, steps: [Step]) -> Bool {
  is_chain(from, steps) and repeats_no_table(from, steps) and every step in steps { @has(step) }
}

pub spec fn Graph.is_route(self, from: Size, steps: [Step], to: Size) -> Bool {
  @is_path(from, steps) and to == if steps.size == 0 { from } else { steps[steps.size - 1].to }
}
