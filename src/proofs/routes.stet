// The terms that the proofs of routes.stet use, and lemmas about the walk.
part of routes

// ## The graph

pub spec fn Graph.has_node(self, id: Id) -> Bool {
  any node in @nodes { node.id == id }
}

pub spec fn Graph.has_step(self, step: Step) -> Bool {
  any node in @nodes {
    node.id == step.from and any edge in node.edges {
      @nodes[edge.to].id == step.to
        and edge.years.covers(step.years)
        and edge.link.is_like(step.link)
    }
  }
}

// Each id has the node of the record that it leads to, with that record's years.
spec fn Graph.has_nodes_of(self, known: Dossier) -> Bool {
  (every id, node in @by_id { known.resolve(id) == @nodes[node].id })
    and every node in @nodes { node.lifetime == known.lifetime_of(node.id) }
}

spec fn Graph.grew_from(self, earlier: Graph) -> Bool {
  identical(@left_out, earlier.left_out)
    and earlier.nodes.size <= @nodes.size
    and every at, node in earlier.nodes {
      @nodes[at].id == node.id and @nodes[at].lifetime == node.lifetime
    }
}

// ## Walking

spec fn Graph.was_truly_reached(self, known: Dossier, start: Id, visits: [Visit], at: Int) -> Bool {
  visit = visits[at]
  Arrival { previous, edge } =
    visit.arrival else return @by_id.get(start) == visit.node and visit.steps == 0
  previous < at
    and visit.steps == visits[previous].steps + 1
    and edge.to == visit.node
    and known.has_read(@nodes[visits[previous].node].id)
    and @is_true_edge(known, @nodes[visits[previous].node].id, edge)
    and @stay_of(visits[previous]).overlap(edge.years) is not none
}

spec fn Graph.has_visit(self, visits: [Visit], node: NodeId, years: Years) -> Bool {
  Int(node) < @nodes.size
    and any visit in visits { visit.node == node and @stay_of(visit).covers(years) }
}

spec fn Graph.was_left_every_way(self, known: Dossier, visits: [Visit], visit: Visit) -> Bool {
  Int(visit.node) < @nodes.size
    and if known.has_read(@nodes[visit.node].id) {
      every edge in @nodes[visit.node].edges { @was_followed(visits, @stay_of(visit), edge) }
    }
}

spec fn Graph.was_followed(self, visits: [Visit], stay: Years, edge: Edge) -> Bool {
  Int(edge.to) < @nodes.size
    and if stay.overlap(edge.years) is not none {
      @has_visit(visits, edge.to, @stay(edge.to, edge.years))
    }
}

pub spec fn Graph.has_visit_within(
  self,
  visits: [Visit],
  node: NodeId,
  years: Years,
  steps: Int,
) -> Bool {
  Int(node) < @nodes.size and any visit in visits {
    visit.node == node and @stay_of(visit).covers(years) and visit.steps <= steps
  }
}

// All that it leads to was visited within one more step.
spec fn Graph.was_left_at_once(self, known: Dossier, visits: [Visit], visit: Visit) -> Bool {
  Int(visit.node) < @nodes.size
    and if known.has_read(@nodes[visit.node].id) {
      every edge in @nodes[visit.node].edges {
        Int(edge.to) < @nodes.size
          and if @stay_of(visit).overlap(edge.years) is not none {
            @has_visit_within(visits, edge.to, @stay(edge.to, edge.years), visit.steps + 1)
          }
      }
    }
}

// The nearest of the waiting visits is next, and none has gone more than one step beyond that.
spec fn is_breadth_first(visits: [Visit], waiting: [(Int, Int, Size)]) -> Bool {
  is_heap(waiting, (a, b) => a < b)
    and (every visit in visits { visit.huge_records == 0 })
    and every entry in waiting {
      entry.0 == 0
        and entry.2 < visits.size
        and entry.1 == visits[entry.2].steps
        and every visit in visits { visit.steps <= entry.1 + 1 }
    }
}

spec fn is_on_one_level(visits: [Visit], waiting: [(Int, Int, Size)], steps: Int) -> Bool {
  (every visit in visits { visit.steps <= steps + 1 })
    and every entry in waiting { steps <= entry.1 }
}

spec fn is_waiting(waiting: [(Int, Int, Size)], position: Int) -> Bool {
  any entry in waiting { entry.2 == position }
}

spec fn Graph.were_visited(self, reached: SideTable<NodeId, List<Years>>, visits: [Visit]) -> Bool {
  reached.items.size == @nodes.size and every node: NodeId {
    if Int(node) < @nodes.size {
      every years in reached[node] { @has_visit(visits, node, years) }
    }
  }
}

// What holds throughout a walk. `reached` lists the years of each node's visits.
spec fn Graph.is_walk_so_far(
  self,
  known: Dossier,
  start: Id,
  visits: [Visit],
  reached: SideTable<NodeId, List<Years>>,
) -> Bool {
  @were_visited(reached, visits)
    and (@by_id.get(start) is some(origin) and @has_visit(visits, origin, records.all_time))
    and (every visit in visits {
      Int(visit.node) < @nodes.size
        and (@nodes[visit.node].id.kind.is_venue or reached[visit.node].has(records.all_time))
    })
    and if @has_only_true_edges(known) { @is_true_walk(known, start, visits) }
}

// `steps` are those of a true chain from the visit at `position` to `goal`, last first.
spec fn Graph.is_way_back(
  self,
  known: Dossier,
  visits: [Visit],
  goal: Id,
  position: Int,
  steps: [Step],
) -> Bool {
  here = @nodes[visits[position].node].id
  known.has_read(here)
    and (if steps.last() is some(next) {
      steps[0].to == goal
        and next.from == here
        and @stay_of(visits[position]).overlap(next.years) is not none
    } else {
      here == goal
    })
    and (every step in steps {
      chain.is_usable(known, step)
        and chain.has_all_its_years(known, step)
        and any later in position + 1..visits.size { @nodes[visits[later].node].id == step.to }
    })
    and (every i in 1..steps.size {
      steps[i].to == steps[i - 1].from
        and if steps[i].to.kind.is_venue { steps[i].years.overlap(steps[i - 1].years) is not none }
    })
    and every i, step in steps {
      step.to.kind.is_venue or every j in 0..i { steps[j].to != step.to }
    }
}

// A direct walk gets to where a route is after `count` steps in no more than that, and to a venue
// for all the years that the route is there.
pub proof fn walk_keeps_up(
  graph: Graph,
  known: Dossier,
  visits: [Visit],
  start: Id,
  steps: [Step],
  count: Int,
) {
  require graph.is_direct_walk(known, start, visits) and graph.has_node(start)
  require start.kind is :object
  require graph.has_route(known, start, steps) and 0 <= count <= steps.size

  spec here = if count == 0 { start } else { steps[count - 1].to }
  spec years = if here.kind.is_venue { steps[count - 1].years } else { records.all_time }
  claim graph.by_id.get(here) is some(node)
    and graph.nodes[node].id == here
    and graph.has_visit_within(visits, node, years, count)

  if count > 0 {
    walk_keeps_up(graph, known, visits, start, steps, count - 1)
    step = steps[count - 1]
    prove graph.has_step(step)
    prove count == 1 or chain.follows_on(steps[count - 2], step)
    if graph.by_id.get(step.from) is some(from) {
      prove any edge in graph.nodes[from].edges {
        graph.nodes[edge.to].id == step.to and edge.years.covers(step.years)
      }
    }
  }
}

pub proof fn chain_is_a_route(graph: Graph, known: Dossier, start: Id, goal: Id, steps: [Step]) {
  require graph.has_every_step(known) and start.kind is :object and goal.kind is :object
  require chain.is_true_to_records(known, start, goal, steps)
    and chain.avoids(steps, graph.left_out)
  claim graph.has_route(known, start, steps)
}
