// Where the links in a dossier lead, with redirects merged and the dates respected.
part proofs/routes

import ./chain { Step }
import ./dates { Lifetime, Terms }
import ./dossier { Dossier, Request }
import ./listings { Listings }
import ./records { Id, Link, Years }

pub type NodeId = index of Graph.nodes

// `undated` are the other ends of its links that can't show a meeting, for lack of years.
pub data Node {
  id: Id,
  lifetime: Lifetime,
  is_huge: Bool,
  edges: List<Edge> = [],
  undated: List<NodeId> = [],
}

// `years` are the link's, cut down to both ends' lifetimes as far as those are known.
pub data Edge { to: NodeId, years: Years, source: read Request, link: read Link }

// The records that are `left_out` have no nodes, so nothing leads to them or through them.
pub type Graph {
  pub readonly left_out: Set<Id>,
  pub readonly nodes: List<Node> = [],
  by_id: Map<Id, NodeId> = Map(),
}
  claim every node in @nodes { not @left_out.has(node.id) }
  claim every _, node in @by_id { Int(node) < @nodes.size }
  claim every node in @nodes {
    every edge in node.edges { Int(edge.to) < @nodes.size }
  }
  claim every at, node in @nodes { @by_id.get(node.id) is some(found) and Int(found) == at }

// A link can be followed both ways, whichever of its two records lists it.
pub fn Graph.of(known: Dossier, left_out: Set<Id> = Set()) -> Graph {
  from known

  claim identical(result.left_out, left_out)
  claim result.has_every_step(known) and result.has_only_true_edges(known)

  var graph = Graph { left_out }
  for source, answer in known.answers {
    invariant identical(graph.left_out, left_out)
    invariant graph.has_nodes_of(known) and graph.has_only_true_edges(known)
    invariant every id: Id {
      if known.has_read(id) and not left_out.has(id) and not _rest.has(Request { id }) {
        graph.has_node(id)
      }
    }

    invariant every step: Step {
      if chain.is_usable(known, step) and step.avoids(left_out) and not _rest.has(step.source) {
        graph.has_step(step)
      }
    }

    :page(page) = answer else continue
    near = graph.node_for(known, source.id) else continue
    spec before = graph
    for at, link in page.links {
      invariant graph.has_nodes_of(known) and graph.grew_from(before)
      invariant graph.has_only_true_edges(known)
      invariant Int(near) < graph.nodes.size and graph.nodes[near].id == source.id
      invariant every step: Step {
        if before.has_step(step) { graph.has_step(step) }
      }

      invariant every step: Step {
        if chain.is_usable(known, step)
            and step.avoids(left_out)
            and step.source == source
            and page.links[..at].has(step.link) {
          graph.has_step(step)
        }
      }

      graph.add_link(known, near, source, link)
    }
  }

  graph
}

// Adds an edge each way, unless the dates don't support the link or its other end gets no node.
fn Graph.add_link(edit self, known: Dossier, near: NodeId, source: read Request, link: read Link) {
  from source, link

  proved require @has_nodes_of(known)
  proved require Int(near) < @nodes.size and @nodes[near].id == source.id
  proved require known.answers.get(source) is some(:page(page)) and page.links.has(link)

  claim @has_nodes_of(known) and @grew_from(old self)
  claim if (old self).has_only_true_edges(known) { @has_only_true_edges(known) }
  claim every step: Step {
    if (old self).has_step(step) { @has_step(step) }
  }

  claim every step: Step {
    if chain.is_usable(known, step)
        and step.avoids(@left_out)
        and step.source == source
        and step.link == link {
      @has_step(step)
    }
  }

  far = @node_for(known, link.to) else return
  prove every step: Step {
    if chain.is_usable(known, step) { chain.fits_what_is_read(known, step) }
  } by {
    chain.lifetimes_keep_the_rules(known, step)
  }

  years = Terms.of(link).years_between(source.id.kind, @nodes[near].lifetime, @nodes[far].lifetime)
    else return
  if Terms.of(link).lacks_years() {
    @nodes[near].undated.push(far)
    return
  }

  spec out = Step { from: source.id, to: @nodes[far].id, years, source, link }
  proof if known.has_read(out.to) {
    chain.lifetimes_keep_the_rules(known, out)
    chain.lifetimes_keep_the_rules(known, Step { ..out, from: out.to, to: out.from })
  }

  @add_edge(near, Edge { to: far, years, source, link })
  @add_edge(far, Edge { to: near, years, source, link })
}

fn Graph.add_edge(edit self, from: NodeId, take edge: Edge) {
  proved require Int(from) < @nodes.size and Int(edge.to) < @nodes.size

  claim @grew_from(old self) and @nodes.size == old @nodes.size and identical(@by_id, old @by_id)
  claim every known: Dossier {
    if (old self).has_only_true_edges(known) and @is_true_edge(known, @nodes[from].id, old edge) {
      @has_only_true_edges(known)
    }
  }

  claim every step: Step {
    if (old self).has_step(step) { @has_step(step) }
  }

  claim every step: Step {
    if step.from == @nodes[from].id
        and step.to == @nodes[(old edge).to].id
        and (old edge).years.covers(step.years)
        and (old edge).link.is_like(step.link) {
      @has_step(step)
    }
  }

  @nodes[from].edges.push(edge)
}

// Ids that redirect to the same record get the same node. A circle of redirects gets none, and nor
// does a record that's left out.
fn Graph.node_for(edit self, known: Dossier, id: Id) -> NodeId? {
  proved require @has_nodes_of(known)

  claim @has_nodes_of(known) and @grew_from(old self)
  claim if (old self).has_only_true_edges(known) { @has_only_true_edges(known) }
  claim every step: Step {
    if (old self).has_step(step) { @has_step(step) }
  }

  claim if result is some(node) {
    Int(node) < @nodes.size and known.resolve(id) == @nodes[node].id
  } else {
    if known.resolve(id) is some(end) { @left_out.has(end) }
  }

  if @by_id.get(id) is some(node) { return node }
  end = try known.resolve(id)
  if @left_out.has(end) { return none }
  if id != end and @by_id.get(end) is some(node) {
    @by_id[id] = node
    return node
  }

  is_huge = known.page(Request { id: end })?.is_huge() else false
  @nodes.push(Node { id: end, lifetime: known.lifetime_of(end), is_huge })
  node = NodeId.at(@nodes, @nodes.size - 1)
  @by_id[end] = node
  if id != end { @by_id[id] = node }
  node
}

// Keeps the edges between records that have been read, unless either is known not to list the link.
pub fn Graph.listed_at_both_ends(self, listed: Listings) -> Graph {
  claim identical(result.left_out, @left_out)
  claim every id: Id { result.has_node(id) == @has_node(id) }
  claim every step: Step {
    if @has_step(step) and listed.might_both_list(step.from, step.link, step.to) {
      result.has_step(step)
    }
  }

  nodes = @nodes.map(node => Node {
    ..node,
    edges: node.edges.filter(
      edge => listed.might_both_list(node.id, edge.link, @nodes[edge.to].id)
    ),
  })

  Graph { left_out: @left_out, nodes, by_id: @by_id }
}

fn Graph.step_along(self, from: Id, edge: Edge) -> Step {
  Step { from, to: @nodes[edge.to].id, years: edge.years, source: edge.source, link: edge.link }
}

// No edge has been made up.
pub spec fn Graph.has_only_true_edges(self, known: Dossier) -> Bool {
  every node in @nodes {
    every edge in node.edges { @is_true_edge(known, node.id, edge) }
  }
}

// An edge to or from a record that hasn't been read is only a lead.
spec fn Graph.is_true_edge(self, known: Dossier, from: Id, edge: Edge) -> Bool {
  Int(edge.to) < @nodes.size
    and if known.has_read(from) and known.has_read(@nodes[edge.to].id) {
      chain.is_usable(known, @step_along(from, edge))
        and chain.has_all_its_years(known, @step_along(from, edge))
    }
}

// It lacks no step that the records allow, apart from those of the records that it leaves out.
pub spec fn Graph.has_every_step(self, known: Dossier) -> Bool {
  @has_nodes_of(known)
    and (every id: Id {
      if known.has_read(id) and not @left_out.has(id) { @has_node(id) }
    })
    and every step: Step {
      if chain.is_usable(known, step) and step.avoids(@left_out) { @has_step(step) }
    }
}

// ## Walking

// `previous` is the position, in the same walk, of the visit that `edge` left from.
data Arrival { previous: Size, edge: read Edge }

// `huge_records` counts the huge records on the way, including this one, in a walk that postpones
// them.
pub data Visit { node: NodeId, huge_records: Int, steps: Int, arrival: Arrival? }

// Returns all that a chain from `start` can reach, by the fewest steps, or if it `postpones` huge
// records, through the fewest of those. It stops at a record that hasn't been read, since that may
// turn out to be a redirect, or to have other dates.
//
// A person or an object is visited once. A venue is visited again for each new stretch of years,
// and is only left by a link that overlaps the one that led to it.
pub fn Graph.walk(self, known: Dossier, start: Id, postpones: Bool) -> List<Visit> {
  claim @is_whole_walk(known, start, result)
  claim if @has_only_true_edges(known) { @is_true_walk(known, start, result) }
  claim postpones or @is_direct_walk(known, start, result)

  origin = @by_id.get(start) else return []
  var visits: List<Visit> = [Visit { node: origin, huge_records: 0, steps: 0, arrival: none }]
  var reached = SideTable<NodeId, List<Years>>.filled(@nodes, [])
  reached[origin].push(records.all_time)

  var waiting = Heap<(Int, Int, Size)>()
  waiting.push((0, 0, 0), (a, b) => a < b)
  while waiting.pop((a, b) => a < b) is some((_, _, position)) {
    invariant @is_walk_so_far(known, start, visits, reached)
    invariant every at, each in visits {
      is_waiting(waiting.items(), at) or @was_left_every_way(known, visits, each)
    }

    invariant postpones or is_breadth_first(visits, waiting.items())
    invariant @by_id.get(start) == visits[0].node
      and visits[0].steps == 0
      and visits[0].arrival is none
    invariant postpones or every at, each in visits {
      is_waiting(waiting.items(), at) or @was_left_at_once(known, visits, each)
    }

    visit = visits[position]
    prove postpones or is_on_one_level(visits, waiting.items(), visit.steps)
    node = @nodes[visit.node]
    if known.page(Request { id: node.id }) is none { continue }

    stay = @stay_of(visit)
    for done, edge in node.edges {
      invariant position < visits.size and identical(visits[position], visit)
      invariant @is_walk_so_far(known, start, visits, reached)
      invariant every at, each in visits {
        at == position
          or is_waiting(waiting.items(), at)
          or @was_left_every_way(known, visits, each)
      }

      invariant every i in 0..done { @was_followed(visits, stay, node.edges[i]) }
      invariant @by_id.get(start) == visits[0].node
        and visits[0].steps == 0
        and visits[0].arrival is none
      invariant postpones or is_breadth_first(visits, waiting.items())
      invariant postpones or is_on_one_level(visits, waiting.items(), visit.steps)
      invariant postpones or every at, each in visits {
        at == position or is_waiting(waiting.items(), at) or @was_left_at_once(known, visits, each)
      }

      if stay.overlap(edge.years) is none { continue }
      next_stay = @stay(edge.to, edge.years)
      if reached[edge.to].any(earlier => earlier.covers(next_stay)) { continue }

      reached[edge.to].push(next_stay)
      huge_records = visit.huge_records + if postpones and @nodes[edge.to].is_huge { 1 } else { 0 }
      steps = visit.steps + 1
      waiting.push((huge_records, steps, visits.size), (a, b) => a < b)
      arrival = Arrival { previous: position, edge }
      spec before = visits
      visits.push(Visit { node: edge.to, huge_records, steps, arrival })
      prove every other: NodeId {
        every years: Years {
          if @has_visit(before, other, years) { @has_visit(visits, other, years) }
        }
      }

      prove @has_visit(visits, edge.to, next_stay)
      prove every each in before {
        if @was_left_at_once(known, before, each) { @was_left_at_once(known, visits, each) }
      }
    }

    prove postpones or @was_left_at_once(known, visits, visit)
  }

  visits
}

// Returns the years that a link out of this visit has to overlap.
pub fn Graph.stay_of(self, visit: Visit) -> Years {
  @stay(visit.node, visit.arrival?.edge.years else records.all_time)
}

// It begins at `start`, and no edge that could be taken from any of its visits was overlooked.
spec fn Graph.is_whole_walk(self, known: Dossier, start: Id, visits: [Visit]) -> Bool {
  (if @by_id.get(start) is some(origin) { @has_visit(visits, origin, records.all_time) })
    and every visit in visits { @was_left_every_way(known, visits, visit) }
}

// No visit took more steps than it had to.
pub spec fn Graph.is_direct_walk(self, known: Dossier, start: Id, visits: [Visit]) -> Bool {
  (if @by_id.get(start) is some(origin) { @has_visit_within(visits, origin, records.all_time, 0) })
    and every visit in visits { @was_left_at_once(known, visits, visit) }
}

// Each visit was reached by a true edge from an earlier one, and only a venue has more than one.
spec fn Graph.is_true_walk(self, known: Dossier, start: Id, visits: [Visit]) -> Bool {
  (every visit in visits { Int(visit.node) < @nodes.size })
    and (every at in 0..visits.size { @was_truly_reached(known, start, visits, at) })
    and every at, visit in visits {
      @nodes[visit.node].id.kind.is_venue
        or every earlier in 0..at { visits[earlier].node != visit.node }
    }
}

// Returns the years that a link out of `node` has to overlap, after one in `arrived` led to it.
fn Graph.stay(self, node: NodeId, arrived: Years) -> Years {
  if @nodes[node].id.kind.is_venue { arrived } else { records.all_time }
}

// The graph has an edge for each of these steps, which follow on from `start` through records that
// have been read. Unlike a chain, they may name someone twice, and needn't cite the right pages.
pub spec fn Graph.has_route(self, known: Dossier, start: Id, steps: [Step]) -> Bool {
  (every step in steps { known.has_read(step.from) and @has_step(step) })
    and (steps.size == 0 or steps[0].from == start)
    and every i in 1..steps.size { chain.follows_on(steps[i - 1], steps[i]) }
}

pub spec fn Graph.has_no_route_under(
  self,
  known: Dossier,
  start: Id,
  goal: Id,
  length: Int,
) -> Bool {
  every steps: List<Step> {
    if @has_route(known, start, steps) and chain.runs_between(start, goal, steps) {
      steps.size >= length
    }
  }
}

// Returns a chain with the fewest steps that the records read so far allow.
pub fn Graph.shortest_chain(self, known: Dossier, start: Id, goal: Id) -> List<Step>? {
  proved require @has_every_step(known) and @has_only_true_edges(known) and known.has_read(start)
  proved require start.kind is :object and goal.kind is :object and not @left_out.has(start)

  claim match result {
    some(steps) => chain.is_true_to_records(known, start, goal, steps)
      and chain.avoids(steps, @left_out)
      and every step in steps { chain.has_all_its_years(known, step) }
    none => chain.none_between(known, start, goal, @left_out)
  }

  claim if result is some(steps) {
    chain.none_shorter(known, start, goal, steps.size, @left_out)
      and @has_no_route_under(known, start, goal, steps.size)
  }

  if known.page(Request { id: goal }) is none { return none }
  visits = @walk(known, start, postpones: false)
  prove every steps: List<Step> {
    if chain.is_true_to_records(known, start, goal, steps) and chain.avoids(steps, @left_out) {
      any visit in visits { @nodes[visit.node].id == goal }
    }
  } by {
    chain_is_a_route(self, known, start, goal, steps)
    walk_keeps_up(self, known, visits, start, steps, steps.size)
  }

  var position = try visits.find_where(visit => @nodes[visit.node].id == goal)

  // The walk is breadth first, so no route gets to the goal sooner, and every chain is a route.
  spec length = visits[position].steps
  prove every route: List<Step> {
    if @has_route(known, start, route) and chain.runs_between(start, goal, route) {
      length <= route.size
    }
  } by {
    walk_keeps_up(self, known, visits, start, route, route.size)
  }

  prove every steps: List<Step> {
    if chain.is_true_to_records(known, start, goal, steps) and chain.avoids(steps, @left_out) {
      length <= steps.size
    }
  } by {
    chain_is_a_route(self, known, start, goal, steps)
  }

  var steps = List<Step>()
  while visits[position].arrival is some(Arrival { previous, edge }) {
    invariant position < visits.size and @is_way_back(known, visits, goal, position, steps)
    invariant chain.avoids(steps, @left_out)
    invariant steps.size + visits[position].steps == length

    steps.push(@step_along(@nodes[visits[previous].node].id, edge))
    position = previous
  }

  steps.reverse()
  steps
}
