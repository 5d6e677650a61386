// Reads records outward from two objects until they're joined, or there's a reason to stop.
import web
import ./agenda
import ./chain { Step }
import ./dossier { Dossier, Request }
import ./fetcher { Fetcher, RequestCount }
import ./leads
import ./questions { Question, Scope }
import ./records { Id }
import ./rounds
import ./servers { Servers }
import ./shortcuts

// `start` and `goal` are the two objects' ids after any redirects.
pub type Outcome =
  | connected(start: Id, goal: Id, steps: List<Step>)
  | unconnected
  | out_of_requests
  | unreadable     // There's nothing useful left to ask for, but the dossier has gaps.
  | huge_left_out  // All that's left to read is by way of huge records.
  | no_such_object(Id)

// How the search for a shorter chain ended.
pub type Certainty =
  | settled
  | settled_without_huge  // A shorter chain would have to pass through a huge record.
  | out_of_requests
  | unreadable

// Why no chain without a huge record was found.
pub type Shortfall = no_other_leads | out_of_requests | unreadable

// There's only a `certainty` if the shortest chain was asked for, and one with steps was found. A
// chain that was a last resort has a `shortfall` instead.
pub data Findings {
  outcome: Outcome,
  known: Dossier,
  requests_used: RequestCount,
  certainty: Certainty? = none,
  shortfall: Shortfall? = none,
}

pub fn connect(take servers: Servers, question: Question, allowance: RequestCount) -> Findings {
  claim is_justified(
    result.outcome,
    result.known,
    if result.shortfall is none { question } else { question.with_huge() },
  )

  // Whatever else the verdict is, the records that were read hold no chain.
  claim result.outcome is :connected(..) or not question.with_huge().has_chain(result.known)
  claim web.Http.send.calls.size <= result.requests_used <= allowance
  claim before web.Http.send(_, _, _) { web.Http.send.calls.size < allowance }
  claim if result.outcome is :out_of_requests { result.requests_used == allowance }

  // It says how sure it is just when that was asked for, and what it says is so.
  claim (result.certainty is not none)
    == (question.wants_shortest
      and result.shortfall is none
      and result.outcome is :connected(_, _, steps)
      and steps.size > 0)
  claim if result.outcome is :connected(_, _, steps) and result.certainty is some(certainty) {
    question.scope(result.known) is some(scope) and match certainty {
      :settled => scope.with_huge().is_settled(result.known, steps.size)
      :settled_without_huge => scope.skips_huge and scope.is_settled(result.known, steps.size)
      :out_of_requests => result.requests_used == allowance
      :unreadable => result.known.has_gap()
    }
  }

  // A last resort does pass through a huge record, as all the chains in the records read do.
  claim if result.shortfall is some(shortfall) {
    question.skips_huge
      and result.outcome is :connected(_, _, steps)
      and steps.size > 0
      and not question.has_chain(result.known)
      and match shortfall {
        :no_other_leads => has_no_leads(result.known, question) and not result.known.has_gap()
        :out_of_requests => result.requests_used == allowance
        :unreadable => result.known.has_gap()
      }
  }

  // No request is spent on a later page of a huge record, other than the two objects.
  claim every Fetcher.fetch(_, request) returned _ { question.allows(result.known, request) }

  // Going on never loses the chain that it would have stopped at, or ends with a longer one.
  claim last next_move returned move
    and if move is :stop(:connected(_, _, first_found)) {
      result.outcome is :connected(_, _, steps) and steps.size <= first_found.size
    }

  // The dossier holds nothing but what was fetched, each under the request that it answered.
  claim before Dossier.add(_, request, answer) {
    last Fetcher.fetch(_, request) returned fetched and fetched == answer
  }

  // Nor is any answer left out of it, or a chain in the records read could be overlooked.
  claim after Fetcher.fetch(_, request) returned fetched {
    if fetched is some(answer) { Dossier.add(_, request, answer) called }
  }

  var known = Dossier.new(), fetcher = Fetcher.new(servers, allowance), is_firsts_turn = true
  loop {
    invariant web.Http.send.calls.size <= fetcher.requests_made()
    invariant every Fetcher.fetch(_, request) returned _ { question.allows(known, request) }

    requests = match next_move(known, question, is_firsts_turn) {
      :ask(requests) => requests
      :stop(:connected(start, goal, steps)) if question.wants_shortest and not steps.is_empty() => {
        scope = Scope { start, goal, skips_huge: question.skips_huge }
        spec before = known
        (shortest, certainty) = shorten(edit known, edit fetcher, scope)

        // Reading on can't undo the first chain, or change which objects were meant.
        proof questions.still_has_a_chain(scope, before, known)
        proof questions.still_allows(question, before, known)
        proof dossier.still_leads_to(before, known, question.first, start)
        proof dossier.still_leads_to(before, known, question.second, goal)

        outcome = Outcome.connected(start, goal, shortest)
        requests_used = fetcher.requests_made()
        return Findings { outcome, known, requests_used, certainty }
      }
      :stop(outcome) => {
        findings = Findings { outcome, known, requests_used: fetcher.requests_made() }
        return if question.skips_huge { with_last_resort(findings, question) } else { findings }
      }
    }

    if fetcher.requests_left == 0 {
      findings = Findings { outcome: :out_of_requests, known, requests_used: allowance }
      return if question.skips_huge { with_last_resort(findings, question) } else { findings }
    }

    spec planned_from = known
    rounds.ask(edit known, edit fetcher, requests, most_requests: fetcher.requests_left)
    proof questions.still_allows(question, planned_from, known)
    is_firsts_turn = not is_firsts_turn
  }
}

// The first page that showed a record to be huge may have completed a chain through it. If no other
// was found, that one isn't kept from the visitor.
fn with_last_resort(take findings: Findings, question: Question) -> Findings {
  shortfall: Shortfall = match findings.outcome {
    :connected(..) | :no_such_object(_) => return findings
    :unconnected | :huge_left_out => :no_other_leads
    :out_of_requests => :out_of_requests
    :unreadable => :unreadable
  }

  start = findings.known.record_for(question.first) else return findings
  goal = findings.known.record_for(question.second) else return findings
  steps = Scope { start, goal }.survey(findings.known).1 else return findings
  Findings { ..findings, outcome: :connected(start, goal, steps), shortfall }
}

type Move = ask(Set<Request>) | stop(Outcome)

fn next_move(known: Dossier, question: Question, is_firsts_turn: Bool) -> Move {
  claim result is :stop(:connected(..)) or not question.has_chain(known)
  claim if result is :stop(outcome) {
    is_justified(outcome, known, question) and outcome is not :out_of_requests
  }

  claim if result is :ask(requests) {
    not requests.is_empty()
      and every request in requests { known.wants(request) and question.allows(known, request) }
  }

  start = known.resolve(question.first) else return :stop(:unreadable)
  goal = known.resolve(question.second) else return :stop(:unreadable)
  if move_for_unread_end(known, question.first, start) is some(move) { return move }
  if move_for_unread_end(known, question.second, goal) is some(move) { return move }

  (graph, found) = Scope { start, goal, skips_huge: question.skips_huge }.survey(known)
  if found is some(steps) { return :stop(:connected(start, goal, steps)) }

  (near, far) = if is_firsts_turn { (start, goal) } else { (goal, start) }
  requests = leads.choose(known, graph, near, far, rounds.pages_to_plan(known))
  if not requests.is_empty() { return :ask(requests) }

  if not known.gaps().is_empty() { return :stop(:unreadable) }
  if not graph.left_out.is_empty() and not known.loose_ends(1).is_empty() {
    return :stop(:huge_left_out)
  }

  proof dossier.all_is_read(known)
  :stop(:unconnected)
}

// No chain can be shown without the records of both its ends. Returns none once `end` has been
// read.
fn move_for_unread_end(known: Dossier, given: Id, end: Id) -> Move? {
  answer = known.answers.get(Request { id: end }) else return :ask(Set.of([Request { id: end }]))
  match answer {
    :page(_) => none
    :missing => :stop(:no_such_object(given))
    :moved(_) | :failed(_) | :abandoned => :stop(:unreadable)
  }
}

// ## Going on for the shortest chain

// Reads on from a dossier that holds a chain, until that's settled or it can't go on.
fn shorten(edit known: Dossier, edit fetcher: Fetcher, scope: Scope) -> (List<Step>, Certainty) {
  proved require scope.has_chain(known)

  claim (old known).grows_into(known)
  claim scope.is_best_chain(known, result.0)
  claim web.Http.send.calls.size <= old fetcher.requests_left - fetcher.requests_left
  claim before web.Http.send(_, _, _) { web.Http.send.calls.size < old fetcher.requests_left }
  claim if result.1 is :settled { scope.with_huge().is_settled(known, result.0.size) }
  claim if result.1 is :settled_without_huge {
    scope.skips_huge and scope.is_settled(known, result.0.size)
  }

  claim every Fetcher.fetch(_, request) returned _ { scope.allows(known, request) }

  claim if result.1 is :unreadable { known.has_gap() }
  claim if result.1 is :out_of_requests { fetcher.requests_left == 0 }
  claim before Dossier.add(_, request, answer) {
    last Fetcher.fetch(_, request) returned fetched and fetched == answer
  }

  claim after Fetcher.fetch(_, request) returned fetched {
    if fetched is some(answer) { Dossier.add(_, request, answer) called }
  }

  made_for_chain = fetcher.requests_made()
  loop {
    invariant web.Http.send.calls.size <= old fetcher.requests_left - fetcher.requests_left
    invariant (old known).grows_into(known)

    invariant every Fetcher.fetch(_, request) returned _ { scope.allows(known, request) }

    proof questions.still_has_a_chain(scope, old known, known)

    (steps, helpful) = plan(known, scope)
    requests = helpful else {
      is_settled = not scope.skips_huge or is_settled_with_huge(known, scope, steps.size)
      return (steps, if is_settled { :settled } else { :settled_without_huge })
    }

    if requests.is_empty() { return (steps, :unreadable) }
    if fetcher.requests_left == 0 { return (steps, :out_of_requests) }

    most_requests = rounds.requests_to_shorten(known, fetcher.requests_made(), made_for_chain)
    rounds.ask(edit known, edit fetcher, requests, most_requests)
  }
}

// Returns the shortest chain so far, and unless it's settled, what could still help.
fn plan(known: Dossier, scope: Scope) -> (List<Step>, Set<Request>?) {
  proved require scope.has_chain(known)

  claim Scope.survey never returned (_, none)
  claim scope.is_best_chain(known, result.0)
  claim match result.1 {
    none => scope.is_settled(known, result.0.size)
    some(requests) => (known.has_gap() or not requests.is_empty())
      and every request in requests { known.wants(request) and scope.allows(known, request) }
  }

  (graph, found) = scope.survey(known)
  steps = found else panic("reading more never loses a chain")
  doubts = shortcuts.doubts(known, graph, scope.start, scope.goal, steps.size)
  if doubts.from_start.is_empty() { return (steps, none) }

  requests = agenda.choose(known, doubts, steps.size, rounds.pages_to_plan(known))
  prove if requests.is_empty() { known.has_gap() } by {
    agenda.is_left_by_a_gap(known, doubts.from_start[0])
  }

  (steps, requests)
}

// Whether no chain could have fewer steps than `length`, even through a huge record.
fn is_settled_with_huge(known: Dossier, scope: Scope, length: Int) -> Bool {
  proved require scope.with_huge().has_chain(known)

  claim if result { scope.with_huge().is_settled(known, length) }

  (steps, helpful) = plan(known, scope.with_huge())
  steps.size == length and helpful is none
}

// ## What the verdicts mean

// What each verdict tells a visitor has to be so.
spec fn is_justified(outcome: Outcome, known: Dossier, question: Question) -> Bool {
  match outcome {
    :connected(start, goal, steps) => known.leads_to(question.first, start)
      and known.leads_to(question.second, goal)
      and question.scope(known) is some(scope)
      and scope.start == start
      and scope.goal == goal
      and scope.is_best_chain(known, steps)
    :unconnected => is_all_read(known, question)
    :out_of_requests => true
    :huge_left_out => has_no_leads(known, question)
      and not known.has_gap()
      and question.scope(known) is some(scope)
      and not scope.left_out(known).is_empty()

    // A gap only ends the search if it's one of the two objects, or there's nothing else to try.
    :unreadable => known.has_gap()
      and (is_unreadable(known, question.first)
        or is_unreadable(known, question.second)
        or has_no_leads(known, question))
    :no_such_object(given) => (given == question.first or given == question.second)
      and known.resolve(given) is some(end)
      and known.answers.get(Request { id: end }) is some(:missing)
  }
}

spec fn has_no_leads(known: Dossier, question: Question) -> Bool {
  question.scope(known) is some(scope) and known.has_no_loose_ends(scope.left_out(known))
}

spec fn is_all_read(known: Dossier, question: Question) -> Bool {
  known.answers.has(Request { id: question.first })
    and known.answers.has(Request { id: question.second })
    and known.leaves_nothing_unread()
}

spec fn is_unreadable(known: Dossier, object: Id) -> Bool {
  end = known.resolve(object) else return true
  known.answers.get(Request { id: end }) is some(:failed(_) | :abandoned)
}
