// Lemmas about what reading more leaves as it was.
part of questions

// Reading more doesn't change which of the records that were read are huge.
pub proof fn still_allows(question: Question, known: Dossier, later: Dossier) {
  require known.grows_into(later)
  claim every request: Request {
    if question.allows(known, request) { question.allows(later, request) }
  }

  if known.record_for(question.first) is some(start)
      and known.record_for(question.second) is some(goal) {
    dossier.still_leads_to(known, later, question.first, start)
    dossier.still_leads_to(known, later, question.second, goal)
  }
}

pub proof fn still_has_a_chain(scope: Scope, known: Dossier, later: Dossier) {
  require known.grows_into(later)

  spec then = scope.left_out(known)
  spec now = scope.left_out(later)
  claim every steps: List<Step> {
    if chain.is_true_to_records(known, scope.start, scope.goal, steps)
        and chain.avoids(steps, then) {
      chain.is_true_to_records(later, scope.start, scope.goal, steps) and chain.avoids(steps, now)
    }
  } by {
    chain.stays_true(known, later, scope.start, scope.goal, steps)
    prove every step in steps { known.has_read(step.from) and known.has_read(step.to) }
    prove every step in steps { step.avoids(now) }
  }
}
