// Lemmas about true chains, and the harm that the rules in chain.stet are proved to prevent.
part of chain

pub proof fn has_usable_steps(known: Dossier, start: Id, goal: Id, steps: [Step]) {
  require start.kind is :object and goal.kind is :object
  require is_true_to_records(known, start, goal, steps)
  claim every i in 0..steps.size { is_usable(known, steps[i]) }
  claim every i in 1..steps.size { follows_on(steps[i - 1], steps[i]) }
}

// Cutting a link down to its two ends' lifetimes leaves just the years that the rules allow.
pub proof fn lifetimes_keep_the_rules(known: Dossier, step: Step) {
  require known.has_read(step.from) and known.has_read(step.to)
  require step.link.relation.joins(step.from.kind, step.to.kind)

  spec left = Terms.of(step.link)
    .years_between(step.from.kind, known.lifetime_of(step.from), known.lifetime_of(step.to))

  claim is_possible(known, step) == (left is some(years) and years.covers(step.years))
  claim if left == step.years { has_all_its_years(known, step) }

  prove fits_lifetimes(known, step) == (left is some(years) and years.covers(step.years))
}

// A chain stays true as more is read.
pub proof fn stays_true(known: Dossier, later: Dossier, start: Id, goal: Id, steps: [Step]) {
  require known.grows_into(later) and is_true_to_records(known, start, goal, steps)
  claim is_true_to_records(later, start, goal, steps)

  prove every step in steps {
    comes_from_its_source(later, step) and is_possible(later, step)
  } by {
    prove later.answers.get(Request { id: step.from })
      == known.answers.get(Request { id: step.from })
    prove later.answers.get(Request { id: step.to }) == known.answers.get(Request { id: step.to })
    if known.leads_to(step.link.to, step.to) {
      dossier.still_leads_to(known, later, step.link.to, step.to)
    }

    if known.leads_to(step.link.to, step.from) {
      dossier.still_leads_to(known, later, step.link.to, step.from)
    }
  }
}

// ## The harm, from a visitor's side

// Wherever a chain passes through a workshop or a place, there's a
// year in which the records put both there, and in which both of them and the venue existed.
pub proof fn strangers_never_meet(known: Dossier, start: Id, goal: Id, steps: [Step], i: Int) {
  require is_true_to_records(known, start, goal, steps)
  require 1 <= i < steps.size and steps[i].from.kind is :workshop | :place
  claim any year: Year {
    was_there(known, steps[i - 1], year) and was_there(known, steps[i], year)
  }

  // The later of the two arrivals is such a year.
  year = max(steps[i - 1].years.first, steps[i].years.first)
  prove was_there(known, steps[i - 1], year) and was_there(known, steps[i], year)
}

spec fn was_there(known: Dossier, step: Step, year: Year) -> Bool {
  step.link.years is some(stated)
    and stated.first <= year <= stated.last
    and both_existed(known, step, year)
}

// Nothing is owned or kept before it's made. If an object's first page dates any making and has no
// `began`, one of its makings had started by the first year of each such step.
pub proof fn nothing_is_had_before_its_made(
  known: Dossier,
  start: Id,
  goal: Id,
  steps: [Step],
  step: Step,
  object: Id,
) {
  require is_true_to_records(known, start, goal, steps) and steps.has(step)
  require step.link.relation is :owned | :kept_in
  require object.kind is :object and (object == step.from or object == step.to)
  claim known.answers.get(Request { id: object }) is some(:page(page))
    and if page.began is some(began) {
      began <= step.years.first
    } else if any link in page.links { link.relation is :made and link.years is not none } {
      any link in page.links {
        link.relation is :made and link.years is some(made) and made.first <= step.years.first
      }
    } else {
      true
    }
}

// No undated step needs someone with only one known date to have lived over 110 years, to reach the
// object's time or to make it. A beginning in the earliest year there is counts as unknown.
pub proof fn nobody_lives_for_centuries(
  known: Dossier,
  start: Id,
  goal: Id,
  steps: [Step],
  step: Step,
) {
  require start.kind is :object and goal.kind is :object
  require is_true_to_records(known, start, goal, steps)
  require steps.has(step) and step.link.years is none

  spec person = if step.from.kind is :person { step.from } else { step.to }
  spec object = if step.from.kind is :person { step.to } else { step.from }
  claim person.kind is :person and object.kind is :object
  claim known.answers.get(Request { id: person }) is some(:page(life))
    and known.answers.get(Request { id: object }) is some(:page(thing))
    and match (life.began, life.ended) {
      (some(born), none) => years_from(born, thing.began else born) <= 110
      (none, some(died)) => years_from(thing.ended else died, died) <= 110
        and if step.link.relation is :made and thing.began is some(began) {
          began == records.all_time.first or years_from(began, died) <= 110
        }
      else => true
    }
}

// No two people or objects in a chain are really one. Their records give different ids for
// themselves, and no id redirects to both. Stop 0 is the start, and stop n is after n steps.
pub proof fn nobody_passes_for_two(
  known: Dossier,
  start: Id,
  goal: Id,
  steps: [Step],
  earlier: Int,
  later: Int,
) {
  require is_true_to_records(known, start, goal, steps)
  require 0 <= earlier < later <= steps.size and steps[later - 1].to.kind is :person | :object

  spec a = steps[earlier].from
  spec b = steps[later - 1].to
  claim known.answers.get(Request { id: a }) is some(:page(one))
    and known.answers.get(Request { id: b }) is some(:page(other))
    and one.id != other.id
  claim every id: Id { not (known.leads_to(id, a) and known.leads_to(id, b)) }

  prove a != b
  prove every id: Id {
    if known.leads_to(id, a) and known.leads_to(id, b) { a == b }
  } by {
    dossier.leads_to_one(known, id, a, b)
  }
}
