// The search for a first chain, which works outward from both objects.
import web
import ./dossier { Dossier, Request }
import ./fetcher { Fetcher }
import ./first_leads
import ./questions { Question, Scope }
import ./records { Id }
import ./rounds
import ./verdicts { Outcome, is_justified }

// Reads until the two objects are joined, or there's a reason to stop.
pub fn find(edit known: Dossier, edit fetcher: Fetcher, question: Question) -> Outcome {
  claim is_justified(result, known, question)
  claim match result {
    :connected(_, _, _, ending) => ending is :first_found
    :same_object(_) => true
    else => not question.has_chain(known)
  }

  claim last next_move returned move and if move is :stop(outcome) { result == outcome }
  claim if result is :out_of_requests { fetcher.requests_left == 0 }
  claim web.Http.send.calls.size <= old fetcher.requests_left - fetcher.requests_left
  claim before web.Http.send(_, _, _) { web.Http.send.calls.size < old fetcher.requests_left }
  claim every Fetcher.fetch(_, request) returned _ { question.allows(known, request) }
  claim rounds.has_kept_every_answer()

  var is_firsts_turn = true
  loop {
    invariant every Fetcher.fetch(_, request) returned _ { question.allows(known, request) }

    requests = match next_move(known, question, is_firsts_turn) {
      :ask(requests) => requests
      :stop(outcome) => return outcome
    }

    if fetcher.requests_left == 0 { return :out_of_requests }

    spec planned_from = known
    rounds.ask(edit known, edit fetcher, requests, most_requests: fetcher.requests_left)
    proof questions.still_allows(question, planned_from, known)
    is_firsts_turn = not is_firsts_turn
  }
}

type Move = ask(Set<Request>) | stop(Outcome)

fn next_move(known: Dossier, question: Question, is_firsts_turn: Bool) -> Move {
  claim if result is :stop(outcome) { is_justified(outcome, known, question) }
  claim match result {
    :stop(:connected(_, _, _, ending)) => ending is :first_found
    :stop(:same_object(_)) => true
    :stop(:out_of_requests) => false
    else => not question.has_chain(known)
  }

  claim if result is :ask(requests) {
    not requests.is_empty()
      and every request in requests { known.wants(request) and question.allows(known, request) }
  }

  start = known.resolve(question.first) else return :stop(:unreadable)
  goal = known.resolve(question.second) else return :stop(:unreadable)
  if move_for_unread_end(known, question.first, start) is some(move) { return move }
  if move_for_unread_end(known, question.second, goal) is some(move) { return move }
  if start == goal { return :stop(:same_object(start)) }

  (graph, found) = Scope(start, goal, question.skips_huge).survey(known)
  if found is some(steps) { return :stop(:connected(start, goal, steps, :first_found)) }

  (near, far) = if is_firsts_turn { (start, goal) } else { (goal, start) }
  requests = first_leads.to_find_a_chain(known, graph, near, far, rounds.pages_to_plan(known))
  if not requests.is_empty() { return :ask(requests) }

  if not known.gaps().is_empty() { return :stop(:unreadable) }
  if not graph.left_out.is_empty() and not known.loose_ends(1).is_empty() {
    return :stop(:huge_left_out)
  }

  proof dossier.all_is_read(known)
  :stop(:unconnected)
}

// No chain can be shown without the records of both its ends. Returns none once `end` has been
// read.
fn move_for_unread_end(known: Dossier, given: Id, end: Id) -> Move? {
  answer = known.answers.get(Request { id: end }) else return :ask(Set.of([Request { id: end }]))
  match answer {
    :page(_) => none
    :missing => :stop(:no_such_object(given))
    :moved(_) | :failed(_) | :abandoned => :stop(:unreadable)
  }
}
