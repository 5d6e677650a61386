// Answers a question. It looks for a first chain, and then for a shorter one if that was asked for,
// or falls back on one through a huge record.
import web
import ./dossier { Dossier }
import ./fetcher { Fetcher, RequestCount }
import ./first_chain
import ./questions { Question, Scope }
import ./rounds
import ./servers { Servers }
import ./shorter_chain
import ./verdicts { Findings, Obstacle, Outcome }

pub fn connect(take servers: Servers, question: Question, allowance: RequestCount) -> Findings {
  claim verdicts.is_justified(result.outcome, result.known, question)

  // Whatever else the verdict is, the records that were read hold no chain.
  claim result.outcome is :connected(..) | :same_object(_)
    or not question.with_huge().has_chain(result.known)

  // It says how sure it is just when that was asked for, unless the chain is a last resort.
  claim if result.outcome is :connected(_, _, _, ending) and ending is not :last_resort(_) {
    (ending is not :first_found) == question.wants_shortest
  }

  claim web.Http.send.calls.size <= result.requests_used <= allowance
  claim before web.Http.send(_, _, _) { web.Http.send.calls.size < allowance }
  claim if verdicts.blames_the_allowance(result.outcome) { result.requests_used == allowance }

  // No request is spent on a later page of a huge record that's to be left out.
  claim every Fetcher.fetch(_, request) returned _ { question.allows(result.known, request) }

  // Going on never loses the chain that it would have stopped at, or ends with a longer one.
  claim last first_chain.find returned first_verdict
    and if first_verdict is :connected(_, _, first_found, _) {
      result.outcome is :connected(_, _, steps, _) and steps.size <= first_found.size
    }

  // The dossier holds nothing but what was fetched, each under the request that it answered.
  claim before Dossier.add(_, request, answer) {
    last Fetcher.fetch(_, request) returned fetched and fetched == answer
  }

  // Nor is any answer left out of it, or a chain in the records read could be overlooked.
  claim rounds.has_kept_every_answer()

  var known = Dossier.new(), fetcher = Fetcher.new(servers, allowance)
  outcome: Outcome = match first_chain.find(edit known, edit fetcher, question) {
    :connected(start, goal, _, _) if question.wants_shortest => {
      scope = Scope(start, goal, question.skips_huge)
      spec before = known
      (steps, ending) = shorter_chain.find(edit known, edit fetcher, scope)

      // Reading on can't undo the first chain, or change which objects were meant.
      proof questions.still_has_a_chain(scope, before, known)
      proof questions.still_allows(question, before, known)
      proof dossier.still_leads_to(before, known, question.first, start)
      proof dossier.still_leads_to(before, known, question.second, goal)

      :connected(start, goal, steps, ending)
    }
    verdict if question.skips_huge => last_resort(known, question, verdict) else verdict
    verdict => verdict
  }

  Findings { outcome, known, requests_used: fetcher.requests_made() }
}

// The first page that showed a record to be huge may have completed a chain through it. If no other
// was found, that one isn't kept from the visitor. Returns none if the `verdict` is to stand.
fn last_resort(known: Dossier, question: Question, verdict: Outcome) -> Outcome? {
  obstacle: Obstacle? = match verdict {
    :connected(..) | :same_object(_) | :no_such_object(_) => return none
    :unconnected | :huge_left_out => none
    :out_of_requests => :out_of_requests
    :unreadable => :unreadable
  }

  (start, goal) = (try known.record_for(question.first), try known.record_for(question.second))
  (_, found) = Scope(start, goal, skips_huge: false).survey(known)
  :connected(start, goal, try found, :last_resort(obstacle))
}
