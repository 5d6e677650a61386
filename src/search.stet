// Reads records outward from two objects until they're joined, or there's a reason to stop.
import web
import ./agenda
import ./chain { Step }
import ./dossier { Dossier, Request }
import ./fetcher { Fetcher, RequestCount }
import ./leads
import ./questions { Question, Scope }
import ./records { Id }
import ./rounds
import ./servers { Servers }
import ./shortcuts

// `start`, `goal` and the id in `same_object` are the objects' ids after any redirects.
pub type Outcome =
  | connected(start: Id, goal: Id, steps: List<Step>, ending: Ending)
  | same_object(Id)
  | unconnected
  | out_of_requests
  | unreadable     // There's nothing useful left to ask for, but the dossier has gaps.
  | huge_left_out  // All that's left to read is by way of huge records.
  | no_such_object(Id)

// How a search that has a chain came to an end.
pub type Ending =
  | first_found  // The shortest wasn't asked for.
  | settled
  | settled_without_huge    // A shorter chain would have to pass through a huge record.
  | unsettled(Obstacle)     // There may be a shorter chain.
  | last_resort(Obstacle?)  // It passes through a huge record. With no obstacle, no lead is left.

// What kept a search from ruling out a better chain.
pub type Obstacle = out_of_requests | unreadable

pub data Findings { outcome: Outcome, known: Dossier, requests_used: RequestCount }

pub fn connect(take servers: Servers, question: Question, allowance: RequestCount) -> Findings {
  claim is_justified(result.outcome, result.known, question)

  // Whatever else the verdict is, the records that were read hold no chain.
  claim result.outcome is :connected(..) | :same_object(_)
    or not question.with_huge().has_chain(result.known)

  // It says how sure it is just when that was asked for, unless the chain is a last resort.
  claim if result.outcome is :connected(_, _, _, ending) and ending is not :last_resort(_) {
    (ending is not :first_found) == question.wants_shortest
  }

  claim web.Http.send.calls.size <= result.requests_used <= allowance
  claim before web.Http.send(_, _, _) { web.Http.send.calls.size < allowance }
  claim if blames_the_allowance(result.outcome) { result.requests_used == allowance }

  // No request is spent on a later page of a huge record that's to be left out.
  claim every Fetcher.fetch(_, request) returned _ { question.allows(result.known, request) }

  // Going on never loses the chain that it would have stopped at, or ends with a longer one.
  claim last find returned first_verdict
    and if first_verdict is :connected(_, _, first_found, _) {
      result.outcome is :connected(_, _, steps, _) and steps.size <= first_found.size
    }

  // The dossier holds nothing but what was fetched, each under the request that it answered.
  claim before Dossier.add(_, request, answer) {
    last Fetcher.fetch(_, request) returned fetched and fetched == answer
  }

  // Nor is any answer left out of it, or a chain in the records read could be overlooked.
  claim rounds.has_kept_every_answer()

  var known = Dossier.new(), fetcher = Fetcher.new(servers, allowance)
  outcome: Outcome = match find(edit known, edit fetcher, question) {
    :connected(start, goal, _, _) if question.wants_shortest => {
      scope = Scope { start, goal, skips_huge: question.skips_huge }
      spec before = known
      (steps, ending) = shorten(edit known, edit fetcher, scope)

      // Reading on can't undo the first chain, or change which objects were meant.
      proof questions.still_has_a_chain(scope, before, known)
      proof questions.still_allows(question, before, known)
      proof dossier.still_leads_to(before, known, question.first, start)
      proof dossier.still_leads_to(before, known, question.second, goal)

      :connected(start, goal, steps, ending)
    }
    verdict if question.skips_huge => last_resort(known, question, verdict) else verdict
    verdict => verdict
  }

  Findings { outcome, known, requests_used: fetcher.requests_made() }
}

// The first page that showed a record to be huge may have completed a chain through it. If no other
// was found, that one isn't kept from the visitor. Returns none if the `verdict` is to stand.
fn last_resort(known: Dossier, question: Question, verdict: Outcome) -> Outcome? {
  obstacle: Obstacle? = match verdict {
    :connected(..) | :same_object(_) | :no_such_object(_) => return none
    :unconnected | :huge_left_out => none
    :out_of_requests => :out_of_requests
    :unreadable => :unreadable
  }

  (start, goal) = (try known.record_for(question.first), try known.record_for(question.second))
  (_, found) = Scope { start, goal, skips_huge: false }.survey(known)
  :connected(start, goal, try found, :last_resort(obstacle))
}

// Reads outward from the two objects until they're joined, or there's a reason to stop.
fn find(edit known: Dossier, edit fetcher: Fetcher, question: Question) -> Outcome {
  claim is_justified(result, known, question)
  claim match result {
    :connected(_, _, _, ending) => ending is :first_found
    :same_object(_) => true
    else => not question.has_chain(known)
  }

  claim if result is :out_of_requests { fetcher.requests_left == 0 }
  claim web.Http.send.calls.size <= old fetcher.requests_left - fetcher.requests_left
  claim before web.Http.send(_, _, _) { web.Http.send.calls.size < old fetcher.requests_left }
  claim every Fetcher.fetch(_, request) returned _ { question.allows(known, request) }
  claim rounds.has_kept_every_answer()

  var is_firsts_turn = true
  loop {
    invariant web.Http.send.calls.size <= old fetcher.requests_left - fetcher.requests_left
    invariant every Fetcher.fetch(_, request) returned _ { question.allows(known, request) }

    requests = match next_move(known, question, is_firsts_turn) {
      :ask(requests) => requests
      :stop(outcome) => return outcome
    }

    if fetcher.requests_left == 0 { return :out_of_requests }

    spec planned_from = known
    rounds.ask(edit known, edit fetcher, requests, most_requests: fetcher.requests_left)
    proof questions.still_allows(question, planned_from, known)
    is_firsts_turn = not is_firsts_turn
  }
}

type Move = ask(Set<Request>) | stop(Outcome)

fn next_move(known: Dossier, question: Question, is_firsts_turn: Bool) -> Move {
  claim if result is :stop(outcome) { is_justified(outcome, known, question) }
  claim match result {
    :stop(:connected(_, _, _, ending)) => ending is :first_found
    :stop(:same_object(_)) => true
    :stop(:out_of_requests) => false
    else => not question.has_chain(known)
  }

  claim if result is :ask(requests) {
    not requests.is_empty()
      and every request in requests { known.wants(request) and question.allows(known, request) }
  }

  start = known.resolve(question.first) else return :stop(:unreadable)
  goal = known.resolve(question.second) else return :stop(:unreadable)
  if move_for_unread_end(known, question.first, start) is some(move) { return move }
  if move_for_unread_end(known, question.second, goal) is some(move) { return move }
  if start == goal { return :stop(:same_object(start)) }

  (graph, found) = Scope { start, goal, skips_huge: question.skips_huge }.survey(known)
  if found is some(steps) { return :stop(:connected(start, goal, steps, :first_found)) }

  (near, far) = if is_firsts_turn { (start, goal) } else { (goal, start) }
  requests = leads.choose(known, graph, near, far, rounds.pages_to_plan(known))
  if not requests.is_empty() { return :ask(requests) }

  if not known.gaps().is_empty() { return :stop(:unreadable) }
  if not graph.left_out.is_empty() and not known.loose_ends(1).is_empty() {
    return :stop(:huge_left_out)
  }

  proof dossier.all_is_read(known)
  :stop(:unconnected)
}

// No chain can be shown without the records of both its ends. Returns none once `end` has been
// read.
fn move_for_unread_end(known: Dossier, given: Id, end: Id) -> Move? {
  answer = known.answers.get(Request { id: end }) else return :ask(Set.of([Request { id: end }]))
  match answer {
    :page(_) => none
    :missing => :stop(:no_such_object(given))
    :moved(_) | :failed(_) | :abandoned => :stop(:unreadable)
  }
}

// ## Going on for the shortest chain

// Reads on from a dossier that holds a chain, until that's settled or it can't go on.
fn shorten(edit known: Dossier, edit fetcher: Fetcher, scope: Scope) -> (List<Step>, Ending) {
  proved require scope.has_chain(known)

  claim (old known).grows_into(known)
  claim is_true_ending(result.1, known, scope, result.0)
  claim result.1 is not :first_found | :last_resort(_)
  claim if result.1 is :unsettled(:out_of_requests) { fetcher.requests_left == 0 }
  claim web.Http.send.calls.size <= old fetcher.requests_left - fetcher.requests_left
  claim before web.Http.send(_, _, _) { web.Http.send.calls.size < old fetcher.requests_left }
  claim every Fetcher.fetch(_, request) returned _ { scope.allows(known, request) }
  claim rounds.has_kept_every_answer()

  made_for_chain = fetcher.requests_made()
  loop {
    invariant web.Http.send.calls.size <= old fetcher.requests_left - fetcher.requests_left
    invariant (old known).grows_into(known)

    invariant every Fetcher.fetch(_, request) returned _ { scope.allows(known, request) }

    proof questions.still_has_a_chain(scope, old known, known)

    (steps, helpful) = plan(known, scope)
    requests = helpful else {
      is_settled = not scope.skips_huge or is_settled_with_huge(known, scope, steps.size)
      return (steps, if is_settled { :settled } else { :settled_without_huge })
    }

    if requests.is_empty() { return (steps, :unsettled(:unreadable)) }
    if fetcher.requests_left == 0 { return (steps, :unsettled(:out_of_requests)) }

    most_requests = rounds.requests_to_shorten(known, fetcher.requests_made(), made_for_chain)
    rounds.ask(edit known, edit fetcher, requests, most_requests)
  }
}

// Returns the shortest chain so far, and unless it's settled, what could still help.
fn plan(known: Dossier, scope: Scope) -> (List<Step>, Set<Request>?) {
  proved require scope.has_chain(known)

  claim Scope.survey never returned (_, none)
  claim scope.is_best_chain(known, result.0)
  claim match result.1 {
    none => scope.is_settled(known, result.0.size)
    some(requests) => (known.has_gap() or not requests.is_empty())
      and every request in requests { known.wants(request) and scope.allows(known, request) }
  }

  (graph, found) = scope.survey(known)
  steps = found else panic("reading more never loses a chain")
  doubts = shortcuts.doubts(known, graph, scope.start, scope.goal, steps.size)
  if doubts.from_start.is_empty() { return (steps, none) }

  requests = agenda.choose(known, doubts, steps.size, rounds.pages_to_plan(known))
  prove if requests.is_empty() { known.has_gap() } by {
    agenda.is_left_by_a_gap(known, doubts.from_start[0])
  }

  (steps, requests)
}

// Whether no chain could have fewer steps than `length`, even through a huge record.
fn is_settled_with_huge(known: Dossier, scope: Scope, length: Int) -> Bool {
  proved require scope.with_huge().has_chain(known)

  claim if result { scope.with_huge().is_settled(known, length) }

  (steps, helpful) = plan(known, scope.with_huge())
  steps.size == length and helpful is none
}

// ## What the verdicts mean

// What each verdict tells a visitor has to be so.
spec fn is_justified(outcome: Outcome, known: Dossier, question: Question) -> Bool {
  match outcome {
    :connected(start, goal, steps, ending) => known.leads_to(question.first, start)
      and known.leads_to(question.second, goal)
      and question.scope(known) is some(scope)
      and scope.start == start
      and scope.goal == goal
      and steps.size > 0
      and is_true_ending(ending, known, scope, steps)
    :same_object(object) => known.leads_to(question.first, object)
      and known.leads_to(question.second, object)
      and known.has_read(object)
    :unconnected => is_all_read(known, question)
    :out_of_requests => true
    :huge_left_out => question.scope(known) is some(scope)
      and has_no_leads(known, scope)
      and not known.has_gap()
      and not scope.left_out(known).is_empty()

    // A gap only ends the search if it's one of the two objects, or there's nothing else to try.
    :unreadable => known.has_gap()
      and (is_unreadable(known, question.first)
        or is_unreadable(known, question.second)
        or (question.scope(known) is some(scope) and has_no_leads(known, scope)))
    :no_such_object(given) => (given == question.first or given == question.second)
      and known.resolve(given) is some(end)
      and known.answers.get(Request { id: end }) is some(:missing)
  }
}

spec fn is_true_ending(ending: Ending, known: Dossier, scope: Scope, steps: [Step]) -> Bool {
  is_best = scope.is_best_chain(known, steps)
  match ending {
    :first_found | :unsettled(:out_of_requests) => is_best
    :unsettled(:unreadable) => is_best and known.has_gap()
    :settled => is_best and scope.with_huge().is_settled(known, steps.size)
    :settled_without_huge => is_best and scope.skips_huge and scope.is_settled(known, steps.size)

    // It does pass through a huge record, as all the chains in the records read do.
    :last_resort(obstacle) => scope.skips_huge
      and scope.with_huge().is_best_chain(known, steps)
      and not scope.has_chain(known)
      and match obstacle {
        none => has_no_leads(known, scope) and not known.has_gap()
        some(:out_of_requests) => true
        some(:unreadable) => known.has_gap()
      }
  }
}

// The records can't show whether these are justified. That takes the count of requests.
spec fn blames_the_allowance(outcome: Outcome) -> Bool {
  outcome is :out_of_requests
    or (outcome is :connected(_, _, _, ending)
      and ending is :unsettled(:out_of_requests) | :last_resort(some(:out_of_requests)))
}

spec fn has_no_leads(known: Dossier, scope: Scope) -> Bool {
  known.has_no_loose_ends(scope.left_out(known))
}

spec fn is_all_read(known: Dossier, question: Question) -> Bool {
  known.answers.has(Request { id: question.first })
    and known.answers.has(Request { id: question.second })
    and known.leaves_nothing_unread()
}

spec fn is_unreadable(known: Dossier, object: Id) -> Bool {
  end = known.resolve(object) else return true
  known.answers.get(Request { id: end }) is some(:failed(_) | :abandoned)
}
