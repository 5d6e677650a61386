// Lemmas about the walk.
part of routes

// A walk that overlooks no edge gets to where a true chain is after `count` steps, and to a venue
// for all the years that the chain is there.
proof fn walk_follows_chain(
  graph: Graph,
  known: Dossier,
  visits: [Visit],
  start: Id,
  goal: Id,
  steps: [Step],
  count: Int,
) {
  require graph.has_every_step(known) and graph.is_whole_walk(known, start, visits)
  require start.kind is :object and goal.kind is :object
  require chain.is_true_to_records(known, start, goal, steps) and 0 <= count <= steps.size

  spec here = if count == 0 { start } else { steps[count - 1].to }
  spec years = if here.kind.is_venue { steps[count - 1].years } else { records.all_time }
  claim graph.by_id.get(here) is some(node)
    and graph.nodes[node].id == here
    and graph.has_visit(visits, node, years)

  if count == 0 {
    prove graph.has_node(start)
  } else {
    walk_follows_chain(graph, known, visits, start, goal, steps, count - 1)
    step = steps[count - 1]
    prove chain.is_usable(known, step)
    prove graph.has_step(step)
    if graph.by_id.get(step.from) is some(from) {
      prove any edge in graph.nodes[from].edges {
        graph.nodes[edge.to].id == step.to and edge.years.covers(step.years)
      }

      prove any visit in visits {
        visit.node == from and graph.stay_of(visit).overlap(step.years) is not none
      }
    }
  }
}
