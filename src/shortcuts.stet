// Whether what hasn't been read could hold a shorter chain, with each link listed at both its ends.
//
// Such a chain would follow known links from each object, as far as an opening. So it could exist
// just if an opening on one side could be joined to one on the other, in few enough steps.
part proofs/shortcuts

import ./chain { Step }
import ./dates { Terms }
import ./dossier { Dossier }
import ./listings { Listings, Opening, Way }
import ./records { Id, Kind, Relation, Years }
import ./routes { Graph }

// A shorter chain might leave what's known by this `way` out of `record`, which is this many steps
// from one of the two objects.
pub data Doubt { record: Id, way: Way, steps: Int }

pub spec fn Doubt.is_real(self, known: Dossier) -> Bool { @way.is_open(known, @record) }

// Each object's side has doubts just if the other's does. If there are none, the chain is settled.
pub data Doubts { from_start: List<Doubt>, from_goal: List<Doubt> }

pub spec fn Doubts.are_about(self, record: Id) -> Bool {
  is_about(@from_start, record) or is_about(@from_goal, record)
}

pub spec fn is_about(doubts: [Doubt], record: Id) -> Bool {
  any doubt in doubts { doubt.record == record }
}

// `length` is the fewest steps of a chain in the records that have been read. No chain counts that
// passes through a record which the graph leaves out.
pub fn doubts(known: Dossier, graph: Graph, start: Id, goal: Id, length: Int) -> Doubts {
  proved require start.kind is :object and goal.kind is :object
  proved require known.has_read(start) and known.has_read(goal) and graph.has_every_step(known)
  proved require not graph.left_out.has(start) and not graph.left_out.has(goal)
  proved require chain.none_shorter(known, start, goal, length, graph.left_out)
  proved require graph.has_no_route_under(known, start, goal, length)

  claim if result.from_start.is_empty() {
    chain.is_settled(known, start, goal, length, graph.left_out)
  }

  claim every doubt in result.from_start { doubt.is_real(known) }
  claim every record in graph.left_out { not result.are_about(record) }

  listed = Listings.of(known)
  two_ended = graph.listed_at_both_ends(listed)
  near = Side.of(known, two_ended, listed, start)
  far = Side.of(known, two_ended, listed, goal)
  prove every later: Dossier {
    every steps: List<Step> {
      if known.grows_into(later)
          and chain.is_two_ended(later, start, goal, steps)
          and chain.avoids(steps, graph.left_out) {
        steps.size >= length or near.is_close_to(far, length)
      }
    }
  } by {
    no_chain_is_missed(known, graph, two_ended, listed, near, far, later, start, goal, length)
  }

  Doubts { from_start: near.doubts(far, length), from_goal: far.doubts(near, length) }
}

// ## One object's side

// A chain can get to a record in this many steps, and leave by a link that overlaps these years.
data Stay { steps: Int, years: Years }

// An opening, and the fewest steps after which a chain could take it.
data Exit { opening: read Opening, steps: Int }

type Side { stays: Map<Id, List<Stay>>, exits: List<Exit> }

fn Side.of(known: Dossier, graph: Graph, listed: Listings, object: Id) -> Side {
  from listed

  proved require object.kind is :object and graph.has_node(object)

  claim result.is_complete(known, graph, listed, object)
  claim every exit in result.exits { listed.openings.has(exit.opening) }
  claim every exit in result.exits { not graph.left_out.has(exit.opening.record) }

  var stays = Map<Id, List<Stay>>()
  visits = graph.walk(known, object, postpones: false)
  for at, visit in visits {
    invariant every record, _ in stays { not graph.left_out.has(record) }
    invariant every i in 0..at { has_stay_for(stays, graph, visits[i]) }

    stay = Stay { steps: visit.steps, years: graph.stay_of(visit) }
    stays.get_or_insert(graph.nodes[visit.node].id, []).push(stay)
  }

  prove every steps: List<Step> {
    if graph.has_route(known, object, steps) { keeps_up_with(stays, object, steps) }
  } by {
    routes.walk_keeps_up(graph, known, visits, object, steps, steps.size)
  }

  var exits = List<Exit>()
  for at, opening in listed.openings {
    invariant every i in 0..at { has_exit_for(stays, exits, listed.openings[i]) }

    steps = steps_to(stays, opening.record, opening.years) else continue
    exits.push(Exit { opening, steps })
  }

  Side { stays, exits }
}

// Returns the fewest steps after which a chain could leave `record` by a link with these years.
fn steps_to(stays: Map<Id, List<Stay>>, record: Id, years: Years) -> Int? {
  claim result is none or stays.has(record)
  claim every steps: Int {
    if can_leave(stays, record, years, steps) { result is some(fewest) and fewest <= steps }
  }

  var fewest: Int? = none
  for stay in try stays.get(record) {
    if stay.years.overlap(years) is not none { fewest = min(stay.steps, fewest else stay.steps) }
  }

  fewest
}

// Returns the exits that could be joined to one of the other side's, in fewer steps than `length`.
fn Side.doubts(self, other: Side, length: Int) -> List<Doubt> {
  claim if result.is_empty() { not @is_close_to(other, length) }
  claim every doubt in result {
    any exit in @exits { doubt == exit.doubt() }
  }

  // A city may give each side thousands of exits, so those that only differ in their years are
  // ruled out together, and those that would need the same years are looked up by them.
  groups = other.exits.group_by(exit => exit.shape())
  by_terms = other.exits.group_by(exit => (exit.shape(), exit.opening.way.known_terms()))
  var found = List<Doubt>()
  for at, exit in @exits {
    invariant if found.is_empty() {
      every i in 0..at {
        every far_exit in other.exits { not @joins(@exits[i], other, far_exit, length) }
      }
    }

    could_be_joined = groups.any((shape, group) => {
      if fewest_steps_in_any_years(exit.shape(), shape) >= length { return false }
      terms = exit.opening.way.known_terms()
      if terms is none or fewest_steps_as_two_links(exit.shape(), shape) < length {
        return @could_join_any(exit, other, group, length)
      }

      // They'd have to be one link, so the other has the same terms, or is on an unread page.
      (by_terms.get((shape, terms)) is some(alike) and @could_join_any(exit, other, alike, length))
        or (by_terms.get((shape, none)) is some(unread)
          and @could_join_any(exit, other, unread, length))
    })

    if could_be_joined { found.push(exit.doubt()) }
  }

  found
}

fn Exit.doubt(self) -> Doubt {
  Doubt { record: @opening.record, way: @opening.way, steps: @steps }
}

// ## Joining two exits

// All about an exit that doesn't depend on years.
data Shape { steps: Int, relation: Relation, leads_to: Kind }

fn Exit.shape(self) -> Shape {
  Shape { steps: @steps, relation: @opening.relation(), leads_to: @opening.leads_to() }
}

fn fewest_steps_in_any_years(near: Shape, far: Shape) -> Int {
  if near.faces(far) { near.steps + 1 + far.steps } else { fewest_steps_as_two_links(near, far) }
}

fn fewest_steps_as_two_links(near: Shape, far: Shape) -> Int {
  near.steps + steps_across(near.leads_to, far.leads_to, true) + far.steps
}

// Whether the two could be the same link, seen from its two ends.
fn Shape.faces(self, other: Shape) -> Bool {
  @relation == other.relation and @leads_to != other.leads_to
}

fn Side.could_join_any(self, exit: Exit, other: Side, far_exits: [Exit], length: Int) -> Bool {
  far_exits.any(far_exit => @could_join(exit, other, far_exit, length))
}

fn Side.could_join(self, exit: Exit, other: Side, far_exit: Exit, length: Int) -> Bool {
  claim if @joins(exit, other, far_exit, length) { result }

  (near, far) = (exit.opening, far_exit.opening)
  share_a_year = near.years.overlap(far.years) is not none
  between = steps_across(near.leads_to(), far.leads_to(), share_a_year)
  if exit.steps + between + far_exit.steps < length { return true }

  if not exit.shape().faces(far_exit.shape()) { return false }
  years = years_as_one_link(near, far) else return false
  before = steps_to(@stays, near.record, years) else return false
  after = steps_to(other.stays, far.record, years) else return false
  before + 1 + after < length
}

// Returns the fewest steps that take in two links, to unread records of these kinds. Those may be
// one record, or else may list each other. If they can't, a person could join them.
fn steps_across(one: Kind, other: Kind, links_share_a_year: Bool) -> Int {
  if one == other and (links_share_a_year or not one.is_venue) { return 2 }
  if Relation.all.any(relation => relation.joins(one, other)) { 3 } else { 4 }
}

// Two openings that face each other may be one link, if each end lists the other under an old id or
// on a page that hasn't been read. Returns the years that it would have as a step.
fn years_as_one_link(near: Opening, far: Opening) -> Years? {
  terms = match (near.way, far.way) {
    (:unread_id(one), :unread_id(other)) if one.years != other.years => return none
    (:unread_id(link), _) => Terms.of(link)
    (:unread_page(_), way) => way.widest_terms()
  }

  terms.years_between(near.record.kind, near.lifetime, far.lifetime)
}
