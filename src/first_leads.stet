// Chooses what first_chain.stet asks for next. The order only affects how soon a chain is found.
import ./dossier { Dossier, Request }
import ./records { Id }
import ./routes { Graph, NodeId, Visit }

// Returns up to `count` requests that haven't been made, taking turns between the two ends and
// beginning with `near`. It returns none only when there's nothing left to ask for, except by way
// of the records that the graph leaves out.
pub fn to_find_a_chain(
  known: Dossier,
  graph: Graph,
  near: Id,
  far: Id,
  count: Size,
) -> Set<Request> {
  claim every request in result { known.wants(request) }
  claim every request in result { request.page == 1 or not graph.left_out.has(request.id) }
  claim if count > 0 and result.is_empty() { known.has_no_loose_ends(graph.left_out) }

  from_near = graph.walk(known, near, postpones: true)
  from_far = graph.walk(known, far, postpones: true)

  shared = completing_leads(known, graph, from_near, from_far)
  if not shared.is_empty() { return Set.of(shared.first_items(count)) }

  sides = [frontier(known, graph, from_near, count), frontier(known, graph, from_far, count)]
  var chosen = Set<Request>()
  for rank in 0..count {
    for side in sides {
      if chosen.size < count and side.get(rank) is some(request) { chosen.add(request) }
    }
  }

  if not chosen.is_empty() { return chosen }

  // The dates seem to rule out what's left. But a link may be listed at only one of its ends, so
  // these have to be read too before anyone is told that there's no connection.
  Set.of(known.loose_ends(count, graph.left_out))
}

// Returns the unread records that both ends lead to, since any of them may complete a chain. Those
// that would make the shortest come first.
fn completing_leads(known: Dossier, graph: Graph, near: [Visit], far: [Visit]) -> List<Request> {
  claim every request in result { known.wants(request) and request.page == 1 }

  var steps_from_far = Map<NodeId, Int>(), lengths = Map<NodeId, Int>()
  for visit in far { _ = steps_from_far.get_or_insert(visit.node, visit.steps) }
  for visit in near {
    invariant every node, _ in lengths { not known.has_asked_for(graph.nodes[node].id) }

    rest = steps_from_far.get(visit.node) else continue
    if known.has_asked_for(graph.nodes[visit.node].id) { continue }
    _ = lengths.get_or_insert(visit.node, visit.steps + rest)
  }

  lengths.entry_list()
    .sorted_by(entry => entry.value)
    .map(entry => Request { id: graph.nodes[entry.key].id })
}

// Returns one end's nearest unread pages. A huge record's other pages, and all that's only reached
// through it, wait until this end has nothing else.
fn frontier(known: Dossier, graph: Graph, visits: [Visit], count: Size) -> List<Request> {
  claim every request in result { known.wants(request) and not graph.left_out.has(request.id) }

  nearest_first = visits.sorted_by(each => (each.huge_records, each.steps))
  for tier in nearest_first.chunks_by(each => each.huge_records) {
    reached = Set.of(tier.map(visit => visit.node)).keys()
    unread = unread_pages_of(known, graph, reached, count)
    if not unread.is_empty() { return unread }

    // Where a link has no years, the record at its other end may give them.
    named = reached
      .flat_map(node => graph.nodes[node].undated)
      .filter(node => not graph.nodes[node].is_huge)
    may_have_years = unread_pages_of(known, graph, named, count)
    if not may_have_years.is_empty() { return may_have_years }
  }

  []
}

// Returns the first `count` unread pages of these records.
fn unread_pages_of(known: Dossier, graph: Graph, nodes: [NodeId], count: Size) -> List<Request> {
  claim every request in result { known.wants(request) and not graph.left_out.has(request.id) }

  var unread = Set<Request>()
  for node in nodes {
    if unread.size >= count { break }
    unread.extend(known.unread_pages(graph.nodes[node].id, count - unread.size))
  }

  unread.keys()
}
