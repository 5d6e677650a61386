// The ways in which a search can end, and what has to be so for each.
import ./chain { Step }
import ./dossier { Dossier, Request }
import ./fetcher { RequestCount }
import ./questions { Question, Scope }
import ./records { Id }

// `start`, `goal` and the id in `same_object` are the objects' ids after any redirects.
pub type Outcome =
  | connected(start: Id, goal: Id, steps: List<Step>, ending: Ending)
  | same_object(Id)
  | unconnected
  | out_of_requests
  | unreadable     // There's nothing useful left to ask for, but the dossier has gaps.
  | huge_left_out  // All that's left to read is by way of huge records.
  | no_such_object(Id)

// How a search that has a chain came to an end.
pub type Ending =
  | first_found  // The shortest wasn't asked for.
  | settled
  | settled_without_huge    // A shorter chain would have to pass through a huge record.
  | unsettled(Obstacle)     // There may be a shorter chain.
  | last_resort(Obstacle?)  // It passes through a huge record. With no obstacle, no lead is left.

// What kept a search from ruling out a better chain.
pub type Obstacle = out_of_requests | unreadable

pub data Findings { outcome: Outcome, known: Dossier, requests_used: RequestCount }

// ## What they mean

// What each verdict tells a visitor has to be so.
pub spec fn is_justified(outcome: Outcome, known: Dossier, question: Question) -> Bool {
  match outcome {
    :connected(start, goal, steps, ending) => known.leads_to(question.first, start)
      and known.leads_to(question.second, goal)
      and question.scope(known) is some(scope)
      and scope.start == start
      and scope.goal == goal
      and steps.size > 0
      and is_true_ending(ending, known, scope, steps)
    :same_object(object) => known.leads_to(question.first, object)
      and known.leads_to(question.second, object)
      and known.has_read(object)
    :unconnected => is_all_read(known, question)
    :out_of_requests => true
    :huge_left_out => question.scope(known) is some(scope)
      and has_no_leads(known, scope)
      and not known.has_gap()
      and not scope.left_out(known).is_empty()

    // A gap only ends the search if it's one of the two objects, or there's nothing else to try.
    :unreadable => known.has_gap()
      and (is_unreadable(known, question.first)
        or is_unreadable(known, question.second)
        or (question.scope(known) is some(scope) and has_no_leads(known, scope)))
    :no_such_object(given) => (given == question.first or given == question.second)
      and known.resolve(given) is some(end)
      and known.answers.get(Request { id: end }) is some(:missing)
  }
}

pub spec fn is_true_ending(ending: Ending, known: Dossier, scope: Scope, steps: [Step]) -> Bool {
  is_best = scope.is_best_chain(known, steps)
  match ending {
    :first_found | :unsettled(:out_of_requests) => is_best
    :unsettled(:unreadable) => is_best and known.has_gap()
    :settled => is_best and scope.with_huge().is_settled(known, steps.size)
    :settled_without_huge => is_best and scope.skips_huge and scope.is_settled(known, steps.size)

    // It does pass through a huge record, as all the chains in the records read do.
    :last_resort(obstacle) => scope.skips_huge
      and scope.with_huge().is_best_chain(known, steps)
      and not scope.has_chain(known)
      and match obstacle {
        none => has_no_leads(known, scope) and not known.has_gap()
        some(:out_of_requests) => true
        some(:unreadable) => known.has_gap()
      }
  }
}

// The records can't show whether these are justified. That takes the count of requests.
pub spec fn blames_the_allowance(outcome: Outcome) -> Bool {
  outcome is :out_of_requests
    or (outcome is :connected(_, _, _, ending)
      and ending is :unsettled(:out_of_requests) | :last_resort(some(:out_of_requests)))
}

spec fn has_no_leads(known: Dossier, scope: Scope) -> Bool {
  known.has_no_loose_ends(scope.left_out(known))
}

spec fn is_all_read(known: Dossier, question: Question) -> Bool {
  known.answers.has(Request { id: question.first })
    and known.answers.has(Request { id: question.second })
    and known.leaves_nothing_unread()
}

spec fn is_unreadable(known: Dossier, object: Id) -> Bool {
  end = known.resolve(object) else return true
  known.answers.get(Request { id: end }) is some(:failed(_) | :abandoned)
}
