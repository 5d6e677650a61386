// Reads records outward from two objects until they're joined, or there's a reason to stop.
import web
import ./agenda
import ./chain { Step }
import ./dossier { Dossier, Request }
import ./fetcher { Fetcher, RequestCount }
import ./leads
import ./records { Id }
import ./routes { Graph }
import ./servers { Servers }
import ./shortcuts

// `start` and `goal` are the two objects' ids after any redirects.
pub type Outcome =
  | connected(start: Id, goal: Id, steps: List<Step>)
  | unconnected
  | out_of_requests
  | unreadable     // There's nothing useful left to ask for, but the dossier has gaps.
  | huge_left_out  // All that's left to read is by way of huge records.
  | no_such_object(Id)

// How the search for a shorter chain ended.
pub type Certainty =
  | settled
  | settled_without_huge  // A shorter chain would have to pass through a huge record.
  | out_of_requests
  | unreadable

// Why no chain without a huge record was found.
pub type Shortfall = no_other_leads | out_of_requests | unreadable

// There's only a `certainty` if the shortest chain was asked for, and one with steps was found. A
// chain that was a last resort has a `shortfall` instead.
pub data Findings {
  outcome: Outcome,
  known: Dossier,
  requests_used: RequestCount,
  certainty: Certainty? = none,
  shortfall: Shortfall? = none,
}

// Each round reads more as the dossier grows, so that a long search isn't spent on planning. At
// most one request in this many is then made after the one that completed the chain.
const answers_per_extra_request = 16

pub fn connect(
  take servers: Servers,
  first: Id,
  second: Id,
  allowance: RequestCount,
  wants_shortest: Bool = false,
  skips_huge: Bool = false,
) -> Findings {
  proved require first.kind is :object and second.kind is :object

  claim is_justified(
    result.outcome,
    result.known,
    first,
    second,
    skips_huge and result.shortfall is none,
  )

  // Whatever else the verdict is, the records that were read hold no chain.
  claim result.outcome is :connected(..) or holds_no_chain(result.known, first, second, false)
  claim web.Http.send.calls.size <= result.requests_used <= allowance
  claim before web.Http.send(_, _, _) { web.Http.send.calls.size < allowance }
  claim if result.outcome is :out_of_requests { result.requests_used == allowance }

  // It says how sure it is just when that was asked for, and what it says is so.
  claim (result.certainty is not none)
    == (wants_shortest
      and result.shortfall is none
      and result.outcome is :connected(_, _, steps)
      and steps.size > 0)
  claim if result.outcome is :connected(start, goal, steps)
      and result.certainty is some(certainty) {
    match certainty {
      :settled => chain.is_settled(result.known, start, goal, steps.size, Set())
      :settled_without_huge => skips_huge
        and chain.is_settled(
          result.known,
          start,
          goal,
          steps.size,
          left_out(result.known, start, goal, true),
        )
      :out_of_requests => result.requests_used == allowance
      :unreadable => result.known.has_gap()
    }
  }

  // A last resort does pass through a huge record, as all the chains in the records read do.
  claim if result.shortfall is some(shortfall) {
    skips_huge
      and result.outcome is :connected(_, _, steps)
      and steps.size > 0
      and holds_no_chain(result.known, first, second, true)
      and match shortfall {
        :no_other_leads =>
          has_no_leads(result.known, first, second, true) and not result.known.has_gap()
        :out_of_requests => result.requests_used == allowance
        :unreadable => result.known.has_gap()
      }
  }

  // No request is spent on a later page of a huge record, other than the two objects.
  claim if skips_huge {
    every Fetcher.fetch(_, request) returned _ { spares_huge(result.known, first, second, request) }
  }

  // Going on never loses the chain that it would have stopped at, or ends with a longer one.
  claim last next_move returned move
    and if move is :stop(:connected(_, _, first_found)) {
      result.outcome is :connected(_, _, steps) and steps.size <= first_found.size
    }

  // The dossier holds nothing but what was fetched, each under the request that it answered.
  claim before Dossier.add(_, request, answer) {
    last Fetcher.fetch(_, request) returned fetched and fetched == answer
  }

  // Nor is any answer left out of it, or a chain in the records read could be overlooked.
  claim after Fetcher.fetch(_, request) returned fetched {
    if fetched is some(answer) { Dossier.add(_, request, answer) called }
  }

  var known = Dossier.new(), fetcher = Fetcher.new(servers, allowance), is_firsts_turn = true
  loop {
    invariant web.Http.send.calls.size <= allowance - fetcher.requests_left
    invariant if skips_huge {
      every Fetcher.fetch(_, request) returned _ { spares_huge(known, first, second, request) }
    }

    requests = match next_move(known, first, second, is_firsts_turn, skips_huge) {
      :ask(requests) => requests
      :stop(:connected(start, goal, steps)) if wants_shortest and not steps.is_empty() => {
        spec before = known
        (shortest, certainty) = shorten(edit known, edit fetcher, start, goal, skips_huge)

        // Reading on can't undo the first chain, or change which objects were meant.
        proof still_has_a_chain(before, known, start, goal, skips_huge)
        proof still_spares_huge(before, known, first, second)
        proof dossier.still_leads_to(before, known, first, start)
        proof dossier.still_leads_to(before, known, second, goal)

        outcome = Outcome.connected(start, goal, shortest)
        requests_used = allowance - fetcher.requests_left
        return Findings { outcome, known, requests_used, certainty }
      }
      :stop(outcome) => {
        findings = Findings { outcome, known, requests_used: allowance - fetcher.requests_left }
        return if skips_huge { with_last_resort(findings, first, second) } else { findings }
      }
    }

    if fetcher.requests_left == 0 {
      findings = Findings { outcome: :out_of_requests, known, requests_used: allowance }
      return if skips_huge { with_last_resort(findings, first, second) } else { findings }
    }

    spec planned_from = known
    for request in requests {
      invariant planned_from.grows_into(known)
      invariant if skips_huge {
        every Fetcher.fetch(_, asked) returned _ { spares_huge(planned_from, first, second, asked) }
      }

      invariant every later in requests {
        if _rest.has(later) { known.wants(later) }
      }

      if fetcher.requests_left == 0 { break }
      answer = fetcher.fetch(request) else break
      known.add(request, answer)
    }

    proof still_spares_huge(planned_from, known, first, second)
    is_firsts_turn = not is_firsts_turn
  }
}

// The first page that showed a record to be huge may have completed a chain through it. If no other
// was found, that one isn't kept from the visitor.
fn with_last_resort(take findings: Findings, first: Id, second: Id) -> Findings {
  proved require first.kind is :object and second.kind is :object

  shortfall: Shortfall = match findings.outcome {
    :connected(..) | :no_such_object(_) => return findings
    :unconnected | :huge_left_out => :no_other_leads
    :out_of_requests => :out_of_requests
    :unreadable => :unreadable
  }

  move = next_move(findings.known, first, second, is_firsts_turn: true, skips_huge: false)
  :stop(:connected(start, goal, steps)) = move else return findings
  Findings { ..findings, outcome: :connected(start, goal, steps), shortfall }
}

type Move = ask(Set<Request>) | stop(Outcome)

fn next_move(
  known: Dossier,
  first: Id,
  second: Id,
  is_firsts_turn: Bool,
  skips_huge: Bool = false,
) -> Move {
  proved require first.kind is :object and second.kind is :object

  // The check below is a second line of defense, and never stops the program.
  claim chain.holds never returned false
  claim result is :stop(:connected(..)) or holds_no_chain(known, first, second, skips_huge)
  claim if result is :stop(outcome) {
    is_justified(outcome, known, first, second, skips_huge) and outcome is not :out_of_requests
  }

  claim if result is :ask(requests) {
    not requests.is_empty() and every request in requests { known.wants(request) }
  }

  claim if skips_huge and result is :ask(requests) {
    every request in requests { spares_huge(known, first, second, request) }
  }

  start = known.resolve(first) else return :stop(:unreadable)
  goal = known.resolve(second) else return :stop(:unreadable)
  if move_for_unread_end(known, first, start) is some(move) { return move }
  if move_for_unread_end(known, second, goal) is some(move) { return move }

  graph = Graph.of(known, left_out(known, start, goal, skips_huge))
  if graph.shortest_chain(known, start, goal) is some(steps) {
    if not chain.holds(known, start, goal, steps) { panic("the walk proposed a false chain") }
    return :stop(:connected(start, goal, steps))
  }

  (near, far) = if is_firsts_turn { (start, goal) } else { (goal, start) }
  count = 1 + known.answers.size / answers_per_extra_request
  requests = leads.choose(known, graph, near, far, count)
  if not requests.is_empty() { return :ask(requests) }

  if not known.gaps().is_empty() { return :stop(:unreadable) }
  if not graph.left_out.is_empty() and not known.loose_ends(1).is_empty() {
    return :stop(:huge_left_out)
  }

  proof dossier.all_is_read(known)
  :stop(:unconnected)
}

fn left_out(known: Dossier, start: Id, goal: Id, skips_huge: Bool) -> Set<Id> {
  claim every id: Id {
    result.has(id) == (skips_huge and known.shows_huge(id) and id != start and id != goal)
  }

  if skips_huge { known.huge_records_except(start, goal) } else { Set() }
}

// No chain can be shown without the records of both its ends. Returns none once `end` has been
// read.
fn move_for_unread_end(known: Dossier, given: Id, end: Id) -> Move? {
  answer = known.answers.get(Request { id: end }) else return :ask(Set.of([Request { id: end }]))
  match answer {
    :page(_) => none
    :missing => :stop(:no_such_object(given))
    :moved(_) | :failed(_) | :abandoned => :stop(:unreadable)
  }
}

// ## Going on for the shortest chain

// Any answer may settle a chain, so it plans again after every request. Only a long search makes
// several at a time, one more for each time that it has made this many.
const requests_per_extra_request = 256

// A plan goes over every link that's been read, so past this many it takes far longer than a
// request. A round then gets one more request for every 32 that the whole search has made. That
// leaves room for a few wasted rounds within the tenth more requests that such a search may take.
const many_links = 10_000
const requests_per_extra_with_many_links = 32

// Reads on from a dossier that holds a chain, until that's settled or it can't go on.
fn shorten(
  edit known: Dossier,
  edit fetcher: Fetcher,
  start: Id,
  goal: Id,
  skips_huge: Bool = false,
) -> (List<Step>, Certainty) {
  proved require start.kind is :object and goal.kind is :object
  proved require not chain.none_between(
    known,
    start,
    goal,
    left_out(known, start, goal, skips_huge),
  )

  claim (old known).grows_into(known)
  claim is_shown_truly(known, start, goal, result.0, skips_huge)
  claim web.Http.send.calls.size <= old fetcher.requests_left - fetcher.requests_left
  claim before web.Http.send(_, _, _) { web.Http.send.calls.size < old fetcher.requests_left }
  claim if result.1 is :settled { chain.is_settled(known, start, goal, result.0.size, Set()) }
  claim if result.1 is :settled_without_huge {
    skips_huge
      and chain.is_settled(known, start, goal, result.0.size, left_out(known, start, goal, true))
  }

  claim if skips_huge {
    every Fetcher.fetch(_, request) returned _ { may_be_asked_for(known, start, goal, request) }
  }

  claim if result.1 is :unreadable { known.has_gap() }
  claim if result.1 is :out_of_requests { fetcher.requests_left == 0 }
  claim before Dossier.add(_, request, answer) {
    last Fetcher.fetch(_, request) returned fetched and fetched == answer
  }

  claim after Fetcher.fetch(_, request) returned fetched {
    if fetched is some(answer) { Dossier.add(_, request, answer) called }
  }

  left_at_first = fetcher.requests_left
  loop {
    invariant web.Http.send.calls.size <= left_at_first - fetcher.requests_left
    invariant (old known).grows_into(known)

    invariant if skips_huge {
      every Fetcher.fetch(_, request) returned _ { may_be_asked_for(known, start, goal, request) }
    }

    proof still_has_a_chain(old known, known, start, goal, skips_huge)

    (steps, helpful) = plan(known, start, goal, skips_huge)
    requests = helpful else {
      is_settled = not skips_huge or is_settled_with_huge(known, start, goal, steps.size)
      return (steps, if is_settled { :settled } else { :settled_without_huge })
    }

    if requests.is_empty() { return (steps, :unreadable) }
    if fetcher.requests_left == 0 { return (steps, :out_of_requests) }

    // A round is measured in requests, as those for a server that's been given up on cost none.
    extra = if known.link_count() > many_links {
      (fetcher.allowance - fetcher.requests_left) / requests_per_extra_with_many_links
    } else {
      (left_at_first - fetcher.requests_left) / requests_per_extra_request
    }

    left_after_round = max(fetcher.requests_left - 1 - extra, 0)
    spec planned_from = known
    for request in requests {
      invariant planned_from.grows_into(known)
      invariant if skips_huge {
        every Fetcher.fetch(_, asked) returned _ {
          may_be_asked_for(planned_from, start, goal, asked)
        }
      }

      invariant web.Http.send.calls.size <= left_at_first - fetcher.requests_left
      invariant every later in requests {
        if _rest.has(later) { known.wants(later) }
      }

      if fetcher.requests_left <= left_after_round { break }
      answer = fetcher.fetch(request) else break
      known.add(request, answer)
    }
  }
}

// Returns the shortest chain so far, and unless it's settled, what could still help.
fn plan(known: Dossier, start: Id, goal: Id, skips_huge: Bool) -> (List<Step>, Set<Request>?) {
  proved require start.kind is :object and goal.kind is :object
  proved require not chain.none_between(
    known,
    start,
    goal,
    left_out(known, start, goal, skips_huge),
  )

  claim chain.holds never returned false and Graph.shortest_chain never returned none
  claim is_shown_truly(known, start, goal, result.0, skips_huge)
  claim if skips_huge and result.1 is some(requests) {
    every request in requests { may_be_asked_for(known, start, goal, request) }
  }

  claim match result.1 {
    none =>
      chain.is_settled(known, start, goal, result.0.size, left_out(known, start, goal, skips_huge))
    some(requests) => (known.has_gap() or not requests.is_empty())
      and every request in requests { known.wants(request) }
  }

  graph = Graph.of(known, left_out(known, start, goal, skips_huge))
  steps = graph.shortest_chain(known, start, goal) else panic("reading more never loses a chain")
  if not chain.holds(known, start, goal, steps) { panic("the walk proposed a false chain") }

  doubts = shortcuts.doubts(known, graph, start, goal, steps.size)
  if doubts.from_start.is_empty() { return (steps, none) }

  count = 1 + known.answers.size / answers_per_extra_request
  requests = agenda.choose(known, doubts, steps.size, count)
  prove if requests.is_empty() { known.has_gap() } by {
    agenda.is_left_by_a_gap(known, doubts.from_start[0])
  }

  (steps, requests)
}

// Whether no chain could have fewer steps than `length`, even through a huge record.
fn is_settled_with_huge(known: Dossier, start: Id, goal: Id, length: Int) -> Bool {
  proved require start.kind is :object and goal.kind is :object
  proved require not chain.none_between(known, start, goal, Set())

  claim if result { chain.is_settled(known, start, goal, length, Set()) }

  (steps, helpful) = plan(known, start, goal, skips_huge: false)
  steps.size == length and helpful is none
}

// ## What the verdicts mean

// What each verdict tells a visitor has to be so.
spec fn is_justified(
  outcome: Outcome,
  known: Dossier,
  first: Id,
  second: Id,
  skips_huge: Bool,
) -> Bool {
  match outcome {
    :connected(start, goal, steps) => start.kind is :object
      and known.leads_to(first, start)
      and known.leads_to(second, goal)
      and is_shown_truly(known, start, goal, steps, skips_huge)
    :unconnected => is_all_read(known, first, second)
    :out_of_requests => true
    :huge_left_out => has_no_leads(known, first, second, skips_huge)
      and not known.has_gap()
      and known.resolve(first) is some(start)
      and known.resolve(second) is some(goal)
      and not left_out(known, start, goal, skips_huge).is_empty()

    // A gap only ends the search if it's one of the two objects, or there's nothing else to try.
    :unreadable => known.has_gap()
      and (is_unreadable(known, first)
        or is_unreadable(known, second)
        or has_no_leads(known, first, second, skips_huge))
    :no_such_object(given) => (given == first or given == second)
      and known.resolve(given) is some(end)
      and known.answers.get(Request { id: end }) is some(:missing)
  }
}

spec fn is_shown_truly(
  known: Dossier,
  start: Id,
  goal: Id,
  steps: [Step],
  skips_huge: Bool,
) -> Bool {
  chain.is_true_to_records(known, start, goal, steps)
    and chain.avoids(steps, left_out(known, start, goal, skips_huge))
    and chain.none_shorter(known, start, goal, steps.size, left_out(known, start, goal, skips_huge))
    and every step in steps { chain.has_all_its_years(known, step) }
}

spec fn holds_no_chain(known: Dossier, first: Id, second: Id, skips_huge: Bool) -> Bool {
  if known.resolve(first) is some(start) and known.resolve(second) is some(goal) {
    chain.none_between(known, start, goal, left_out(known, start, goal, skips_huge))
  }
}

spec fn has_no_leads(known: Dossier, first: Id, second: Id, skips_huge: Bool) -> Bool {
  known.resolve(first) is some(start)
    and known.resolve(second) is some(goal)
    and known.has_no_loose_ends(left_out(known, start, goal, skips_huge))
}

spec fn spares_huge(known: Dossier, first: Id, second: Id, request: Request) -> Bool {
  request.page == 1
    or (known.record_for(first) is some(start)
      and known.record_for(second) is some(goal)
      and may_be_asked_for(known, start, goal, request))
}

// A later page has to be of one of the two objects, or of a record that's known not to be huge.
spec fn may_be_asked_for(known: Dossier, start: Id, goal: Id, request: Request) -> Bool {
  request.page == 1
    or request.id == start
    or request.id == goal
    or (known.has_read(request.id) and not known.shows_huge(request.id))
}

spec fn is_all_read(known: Dossier, first: Id, second: Id) -> Bool {
  known.answers.has(Request { id: first })
    and known.answers.has(Request { id: second })
    and known.leaves_nothing_unread()
}

spec fn is_unreadable(known: Dossier, object: Id) -> Bool {
  end = known.resolve(object) else return true
  known.answers.get(Request { id: end }) is some(:failed(_) | :abandoned)
}

// Reading more doesn't change which of the records that were read are huge.
proof fn still_spares_huge(known: Dossier, later: Dossier, first: Id, second: Id) {
  require known.grows_into(later)
  claim every request: Request {
    if spares_huge(known, first, second, request) { spares_huge(later, first, second, request) }
  }

  if known.record_for(first) is some(start) and known.record_for(second) is some(goal) {
    dossier.still_leads_to(known, later, first, start)
    dossier.still_leads_to(known, later, second, goal)
  }
}

proof fn still_has_a_chain(known: Dossier, later: Dossier, start: Id, goal: Id, skips_huge: Bool) {
  require known.grows_into(later)

  spec then = left_out(known, start, goal, skips_huge)
  spec now = left_out(later, start, goal, skips_huge)
  claim every steps: List<Step> {
    if chain.is_true_to_records(known, start, goal, steps) and chain.avoids(steps, then) {
      chain.is_true_to_records(later, start, goal, steps) and chain.avoids(steps, now)
    }
  } by {
    chain.stays_true(known, later, start, goal, steps)
    prove every step in steps { known.has_read(step.from) and known.has_read(step.to) }
  }
}
