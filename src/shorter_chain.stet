// The search for a shorter chain, which --shortest goes on to once there's a first one.
import web
import ./shorter_leads
import ./chain { Step }
import ./dossier { Dossier, Request }
import ./fetcher { Fetcher }
import ./questions { Scope }
import ./rounds
import ./shortcuts
import ./verdicts { Ending, is_true_ending }

// Reads on from a dossier that holds a chain, until that's settled or it can't go on.
pub fn find(edit known: Dossier, edit fetcher: Fetcher, scope: Scope) -> (List<Step>, Ending) {
  proved require scope.has_chain(known)

  claim (old known).grows_into(known)
  claim is_true_ending(result.1, known, scope, result.0)
  claim result.1 is not :first_found | :last_resort(_)
  claim if result.1 is :unsettled(:out_of_requests) { fetcher.requests_left == 0 }
  claim web.Http.send.calls.size <= old fetcher.requests_left - fetcher.requests_left
  claim before web.Http.send(_, _, _) { web.Http.send.calls.size < old fetcher.requests_left }
  claim every Fetcher.fetch(_, request) returned _ { scope.allows(known, request) }
  claim rounds.has_kept_every_answer()

  made_for_chain = fetcher.requests_made()
  loop {
    invariant web.Http.send.calls.size <= old fetcher.requests_left - fetcher.requests_left
    invariant (old known).grows_into(known)
    invariant every Fetcher.fetch(_, request) returned _ { scope.allows(known, request) }

    proof questions.still_has_a_chain(scope, old known, known)

    (steps, helpful) = plan(known, scope)
    requests = helpful else {
      is_settled = not scope.skips_huge or is_settled_with_huge(known, scope, steps.size)
      return (steps, if is_settled { :settled } else { :settled_without_huge })
    }

    if requests.is_empty() { return (steps, :unsettled(:unreadable)) }
    if fetcher.requests_left == 0 { return (steps, :unsettled(:out_of_requests)) }

    most_requests = rounds.requests_to_shorten(known, fetcher.requests_made(), made_for_chain)
    rounds.ask(edit known, edit fetcher, requests, most_requests)
  }
}

// Returns the shortest chain so far, and unless it's settled, what could still help.
fn plan(known: Dossier, scope: Scope) -> (List<Step>, Set<Request>?) {
  proved require scope.has_chain(known)

  claim Scope.survey never returned (_, none)
  claim scope.is_best_chain(known, result.0)
  claim match result.1 {
    none => scope.is_settled(known, result.0.size)
    some(requests) => (known.has_gap() or not requests.is_empty())
      and every request in requests { known.wants(request) and scope.allows(known, request) }
  }

  (graph, found) = scope.survey(known)
  steps = found else panic("reading more never loses a chain")
  doubts = shortcuts.doubts(known, graph, scope.start, scope.goal, steps.size)
  if doubts.from_start.is_empty() { return (steps, none) }

  requests =
    shorter_leads.to_shorten_a_chain(known, doubts, steps.size, rounds.pages_to_plan(known))
  prove if requests.is_empty() { known.has_gap() } by {
    shorter_leads.is_left_by_a_gap(known, doubts.from_start[0])
  }

  (steps, requests)
}

// Whether no chain could have fewer steps than `length`, even through a huge record.
fn is_settled_with_huge(known: Dossier, scope: Scope, length: Int) -> Bool {
  proved require scope.with_huge().has_chain(known)

  claim if result { scope.with_huge().is_settled(known, length) }

  (steps, helpful) = plan(known, scope.with_huge())
  steps.size == length and helpful is none
}
