// Why a shorter chain always leaves a doubt. Take the first and the last of its steps that aren't
// known. Each goes by an exit, and the steps between are at least as many as joining those takes.
part of shortcuts

// ## A side

spec fn can_leave(stays: Map<Id, List<Stay>>, record: Id, years: Years, steps: Int) -> Bool {
  stays.get(record) is some(its_stays) and any stay in its_stays {
    stay.steps <= steps and stay.years.overlap(years) is not none
  }
}

spec fn has_stay(stays: Map<Id, List<Stay>>, record: Id, years: Years, steps: Int) -> Bool {
  stays.get(record) is some(its_stays)
    and any stay in its_stays { stay.steps <= steps and stay.years.covers(years) }
}

spec fn has_stay_for(stays: Map<Id, List<Stay>>, graph: Graph, visit: routes.Visit) -> Bool {
  Int(visit.node) < graph.nodes.size
    and has_stay(stays, graph.nodes[visit.node].id, graph.stay_of(visit), visit.steps)
}

spec fn keeps_up_with(stays: Map<Id, List<Stay>>, object: Id, steps: [Step]) -> Bool {
  here = if steps.size == 0 { object } else { steps[steps.size - 1].to }
  years = if steps.size > 0 and here.kind.is_venue {
    steps[steps.size - 1].years
  } else {
    records.all_time
  }

  has_stay(stays, here, years, steps.size)
}

spec fn has_exit_for(stays: Map<Id, List<Stay>>, exits: [Exit], opening: Opening) -> Bool {
  every steps: Int {
    if can_leave(stays, opening.record, opening.years, steps) {
      any exit in exits { exit.opening == opening and exit.steps <= steps }
    }
  }
}

spec fn Side.is_complete(self, known: Dossier, graph: Graph, listed: Listings, object: Id) -> Bool {
  (every steps: List<Step> {
    if graph.has_route(known, object, steps) { keeps_up_with(@stays, object, steps) }
  }) and every opening in listed.openings { has_exit_for(@stays, @exits, opening) }
}

spec fn Side.is_close_to(self, other: Side, length: Int) -> Bool {
  any exit in @exits {
    any far_exit in other.exits { @joins(exit, other, far_exit, length) }
  }
}

spec fn Side.joins(self, exit: Exit, other: Side, far_exit: Exit, length: Int) -> Bool {
  (near, far) = (exit.opening, far_exit.opening)
  share_a_year = near.years.overlap(far.years) is not none
  exit.steps + steps_across(near.leads_to(), far.leads_to(), share_a_year) + far_exit.steps < length
    or (exit.shape().faces(far_exit.shape())
      and exit.steps + 1 + far_exit.steps < length
      and years_as_one_link(near, far) is some(years)
      and any before in 0..length {
        any after in 0..length - 1 - before {
          can_leave(@stays, near.record, years, before)
            and can_leave(other.stays, far.record, years, after)
        }
      })
}

// ## A chain that's yet to be read

spec fn flipped(step: Step) -> Step { Step { ..step, from: step.to, to: step.from } }

spec fn backward(steps: [Step]) -> [Step] {
  claim result.size == steps.size
  claim every i in 0..steps.size { result[i] == flipped(steps[steps.size - 1 - i]) }

  range_list(0, steps.size).map(i => flipped(steps[steps.size - 1 - i]))
}

spec fn is_known(known: Dossier, graph: Graph, step: Step) -> Bool {
  known.has_read(step.from)
    and known.has_read(step.to)
    and graph.has_step(step)
    and graph.has_step(flipped(step))
}

// All that matters of a step, from the end that it leaves.
spec fn is_foreseen(
  known: Dossier,
  graph: Graph,
  two_ended: Graph,
  listed: Listings,
  step: Step,
) -> Bool {
  chain.fits_what_is_read(known, step)
    and if is_known(known, graph, step) {
      two_ended.has_step(step)
    } else {
      not known.has_read(step.from)
        or any opening in listed.openings { opening.admits(known, step) }
    }
}

spec fn is_unbroken(start: Id, goal: Id, steps: [Step]) -> Bool {
  chain.runs_between(start, goal, steps)
    and every i in 1..steps.size { chain.follows_on(steps[i - 1], steps[i]) }
}

spec fn keeps_two_ended_steps(graph: Graph, two_ended: Graph, listed: Listings) -> Bool {
  every step: Step {
    if graph.has_step(step) and listed.might_both_list(step.from, step.link, step.to) {
      two_ended.has_step(step)
    }
  }
}

proof fn fits_both_ways(known: Dossier, later: Dossier, step: Step) {
  require known.grows_into(later) and chain.is_usable(later, step)
  claim chain.fits_what_is_read(known, step) and chain.fits_what_is_read(known, flipped(step))
}

// A link that one end is known to list is an edge, either way.
proof fn is_known_if_listed(known: Dossier, graph: Graph, step: Step) {
  require graph.has_every_step(known) and chain.fits_what_is_read(known, step)
  require known.has_read(step.from) and known.has_read(step.to) and step.avoids(graph.left_out)
  require known.lists(step.from, step.link, step.to)
  claim is_known(known, graph, step)

  prove every source, _ in known.answers {
    if source.id == step.from and known.page_lists(source, step.link, step.to) {
      is_known(known, graph, step)
    }
  } by {
    if known.answers.get(source) is some(:page(page)) {
      prove every link in page.links {
        if link.is_like(step.link) and known.leads_to(link.to, step.to) {
          is_known(known, graph, step)
        }
      } by {
        cited = Step { ..step, source, link }
        prove chain.is_usable(known, cited) and chain.is_usable(known, flipped(cited))
        prove graph.has_step(cited) and graph.has_step(flipped(cited))
      }
    }
  }
}

proof fn step_is_foreseen(
  known: Dossier,
  graph: Graph,
  two_ended: Graph,
  listed: Listings,
  later: Dossier,
  step: Step,
) {
  require graph.has_every_step(known) and listed.covers(known) and step.avoids(graph.left_out)
  require keeps_two_ended_steps(graph, two_ended, listed) and known.grows_into(later)
  require chain.fits_what_is_read(known, step) and chain.fits_what_is_read(known, flipped(step))
  require later.lists(step.from, step.link, step.to) and later.lists(step.to, step.link, step.from)
  claim is_foreseen(known, graph, two_ended, listed, step)

  if known.has_read(step.from) {
    listings.foresees(listed, known, later, step)
    if known.has_read(step.to) {
      listings.foresees(listed, known, later, flipped(step))
      if known.lists(step.from, step.link, step.to) { is_known_if_listed(known, graph, step) }
    }
  }
}

// The first step that isn't known, which is the one at `at`, goes by an exit.
proof fn leaves_by_an_exit(
  known: Dossier,
  graph: Graph,
  two_ended: Graph,
  listed: Listings,
  side: Side,
  start: Id,
  goal: Id,
  steps: [Step],
  at: Int,
) {
  require side.is_complete(known, two_ended, listed, start) and known.has_read(start)
  require is_unbroken(start, goal, steps) and 0 <= at < steps.size
  require every i in 0..steps.size { is_foreseen(known, graph, two_ended, listed, steps[i]) }
  require every i in 0..at { is_known(known, graph, steps[i]) }
  require not is_known(known, graph, steps[at])
  claim side.could_take(known, steps[at], at)

  prove two_ended.has_route(known, start, steps[..at])
  prove keeps_up_with(side.stays, start, steps[..at])
  prove can_leave(side.stays, steps[at].from, steps[at].years, at)
  prove every opening in listed.openings {
    if opening.admits(known, steps[at]) { side.could_take(known, steps[at], at) }
  } by {
    prove can_leave(side.stays, opening.record, opening.years, at)
  }
}

spec fn Side.could_take(self, known: Dossier, step: Step, after: Int) -> Bool {
  can_leave(@stays, step.from, step.years, after)
    and any exit in @exits { exit.opening.admits(known, step) and exit.steps <= after }
}

// `first` and `last` are the positions of the steps that the two sides could take.
proof fn exits_are_close(
  known: Dossier,
  near: Side,
  far: Side,
  start: Id,
  goal: Id,
  steps: [Step],
  first: Int,
  last: Int,
  length: Int,
) {
  require is_unbroken(start, goal, steps) and 0 <= first <= last < steps.size < length
  require every i in 0..steps.size { chain.fits_what_is_read(known, steps[i]) }
  require near.could_take(known, steps[first], first)
  require far.could_take(known, flipped(steps[last]), steps.size - 1 - last)
  claim near.is_close_to(far, length)

  after = steps.size - 1 - last
  prove every exit in near.exits {
    if exit.opening.admits(known, steps[first]) and exit.steps <= first {
      near.is_close_to(far, length)
    }
  } by {
    prove every far_exit in far.exits {
      if far_exit.opening.admits(known, flipped(steps[last])) and far_exit.steps <= after {
        near.joins(exit, far, far_exit, length)
      }
    } by {
      (one, other) = (exit.opening, far_exit.opening)
      prove one.leads_to() == steps[first].to.kind and other.leads_to() == steps[last].from.kind
      if first == last {
        prove years_as_one_link(one, other) is some(years) and years.covers(steps[first].years)
        if years_as_one_link(one, other) is some(years) {
          prove can_leave(near.stays, one.record, years, first)
          prove can_leave(far.stays, other.record, years, after)
        }
      } else {
        prove chain.follows_on(steps[first], steps[first + 1])
          and chain.follows_on(steps[last - 1], steps[last])
      }
    }
  }
}

proof fn no_chain_is_missed(
  known: Dossier,
  graph: Graph,
  two_ended: Graph,
  listed: Listings,
  near: Side,
  far: Side,
  later: Dossier,
  start: Id,
  goal: Id,
  length: Int,
) {
  require start.kind is :object and goal.kind is :object
  require known.has_read(start) and known.has_read(goal)
  require graph.has_every_step(known) and graph.has_no_route_under(known, start, goal, length)
  require listed.covers(known) and keeps_two_ended_steps(graph, two_ended, listed)
  require near.is_complete(known, two_ended, listed, start)
  require far.is_complete(known, two_ended, listed, goal)
  claim every steps: List<Step> {
    if known.grows_into(later)
        and chain.is_two_ended(later, start, goal, steps)
        and chain.avoids(steps, graph.left_out) {
      steps.size >= length or near.is_close_to(far, length)
    }
  } by {
    chain.has_usable_steps(later, start, goal, steps)
    prove every i in 0..steps.size {
      is_foreseen(known, graph, two_ended, listed, steps[i])
        and is_foreseen(known, graph, two_ended, listed, flipped(steps[i]))
    } by {
      fits_both_ways(known, later, steps[i])
      step_is_foreseen(known, graph, two_ended, listed, later, steps[i])
      step_is_foreseen(known, graph, two_ended, listed, later, flipped(steps[i]))
    }

    if steps.size < length {
      if steps.find_where(step => not is_known(known, graph, step)) is some(first)
          and steps.find_last_where(step => not is_known(known, graph, step)) is some(last) {
        back = backward(steps)
        prove is_unbroken(goal, start, back)
        leaves_by_an_exit(known, graph, two_ended, listed, near, start, goal, steps, first)
        leaves_by_an_exit(
          known,
          graph,
          two_ended,
          listed,
          far,
          goal,
          start,
          back,
          steps.size - 1 - last,
        )
        exits_are_close(known, near, far, start, goal, steps, first, last, length)
      } else {
        // Every step is known, but the graph has no route that short.
        prove graph.has_route(known, start, steps)
      }
    }
  }
}
