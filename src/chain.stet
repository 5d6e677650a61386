// What makes a chain true to the records. The search only proposes chains, and `holds` decides.
part proofs/chain

import ./dates { Lifetime, Terms }
import ./dossier { Dossier, Request }
import ./records { Id, Link, Year, Years }

// One link of a chain, as the page `source` states it. `from` and `to` are its two ends after any
// redirects, and `years` are those of its years in which both of them existed.
pub data Step { from: Id, to: Id, years: Years, source: Request, link: Link }

// It accepts every true chain, since the search takes a refusal for a bug and stops the program.
pub fn holds(known: Dossier, start: Id, goal: Id, steps: [Step]) -> Bool {
  claim result == is_true_to_records(known, start, goal, steps)

  known.page(Request { id: start }) is not none
    and is_unbroken(start, goal, steps)
    and steps.all(step => is_stated(known, step) and fits_lifetimes(known, step))
    and has_no_repeats(start, steps)
    and has_only_real_meetings(steps)
}

fn is_unbroken(start: Id, goal: Id, steps: [Step]) -> Bool {
  claim result == runs_between(start, goal, steps)

  for i in 1..steps.size {
    if steps[i - 1].to != steps[i].from { return false }
  }

  if steps.is_empty() { start == goal } else { steps[0].from == start and steps.last()?.to == goal }
}

fn is_stated(known: Dossier, step: Step) -> Bool {
  claim result == comes_from_its_source(known, step)

  page = known.page(step.source) else return false
  other = known.resolve(step.link.to) else return false
  page.links.has(step.link)
    and step.link.relation.joins(step.from.kind, step.to.kind)
    and ((step.source.id == step.from and other == step.to)
      or (step.source.id == step.to and other == step.from))
}

fn fits_lifetimes(known: Dossier, step: Step) -> Bool {
  proved require step.link.relation.joins(step.from.kind, step.to.kind)

  claim result == is_possible(known, step)

  from_page = known.page(Request { id: step.from }) else return false
  to_page = known.page(Request { id: step.to }) else return false
  terms = Terms.of(step.link)
  from = Lifetime.from_page(from_page).for_link(terms) else return false
  to = Lifetime.from_page(to_page).for_link(terms) else return false
  from.covers(step.years)
    and to.covers(step.years)
    and (step.link.years else records.all_time).covers(step.years)
    and not terms.has_late_maker(step.from.kind, from, to)
}

fn has_no_repeats(start: Id, steps: [Step]) -> Bool {
  claim result == names_nobody_twice(start, steps)

  for i, step in steps {
    if step.to.kind.is_venue { continue }
    if step.to == start or steps[..i].any(earlier => earlier.to == step.to) { return false }
  }

  true
}

fn has_only_real_meetings(steps: [Step]) -> Bool {
  claim result == meetings_share_a_year(steps)

  for i in 1..steps.size {
    if steps[i].from.kind.is_venue and meeting_years(steps[i - 1], steps[i]) is none {
      return false
    }
  }

  true
}

// Returns when both were at the venue between these steps. An undated link can't show a meeting.
pub fn meeting_years(arrival: Step, departure: Step) -> Years? {
  if arrival.link.years is none or departure.link.years is none { return none }
  arrival.years.overlap(departure.years)
}

// ## The rules, in the records' own terms

pub spec fn is_true_to_records(known: Dossier, start: Id, goal: Id, steps: [Step]) -> Bool {
  known.has_read(start)
    and runs_between(start, goal, steps)
    and (every step in steps {
      comes_from_its_source(known, step) and is_possible(known, step)
    })
    and names_nobody_twice(start, steps)
    and meetings_share_a_year(steps)
}

pub spec fn Step.avoids(self, left_out: Set<Id>) -> Bool {
  not left_out.has(@from) and not left_out.has(@to)
}

pub spec fn avoids(steps: [Step], left_out: Set<Id>) -> Bool {
  every step in steps { step.avoids(left_out) }
}

// This and the next two are only about the chains that avoid the records that are `left_out`.
pub spec fn none_between(known: Dossier, start: Id, goal: Id, left_out: Set<Id>) -> Bool {
  every steps: List<Step> {
    not (is_true_to_records(known, start, goal, steps) and avoids(steps, left_out))
  }
}

pub spec fn none_shorter(
  known: Dossier,
  start: Id,
  goal: Id,
  length: Int,
  left_out: Set<Id>,
) -> Bool {
  every steps: List<Step> {
    if is_true_to_records(known, start, goal, steps) and avoids(steps, left_out) {
      steps.size >= length
    }
  }
}

// The records that were read hold no chain of fewer steps than `length`. Nor could the rest, with
// each link listed alike at both its ends, whatever they turned out to say.
pub spec fn is_settled(
  known: Dossier,
  start: Id,
  goal: Id,
  length: Int,
  left_out: Set<Id>,
) -> Bool {
  none_shorter(known, start, goal, length, left_out) and every later: Dossier {
    every steps: List<Step> {
      if known.grows_into(later)
          and is_two_ended(later, start, goal, steps)
          and avoids(steps, left_out) {
        steps.size >= length
      }
    }
  }
}

pub spec fn is_two_ended(known: Dossier, start: Id, goal: Id, steps: [Step]) -> Bool {
  is_true_to_records(known, start, goal, steps) and every step in steps {
    known.lists(step.from, step.link, step.to) and known.lists(step.to, step.link, step.from)
  }
}

// Whether a step could be part of a true chain. One to or from a venue needs dates for its meeting.
pub spec fn is_usable(known: Dossier, step: Step) -> Bool {
  comes_from_its_source(known, step)
    and is_possible(known, step)
    and if step.from.kind.is_venue or step.to.kind.is_venue { step.link.years is not none }
}

// As far as their lifetimes are known, its two ends could have had this step.
pub spec fn fits_what_is_read(known: Dossier, step: Step) -> Bool {
  (from, to) = (known.lifetime_of(step.from), known.lifetime_of(step.to))
  step.link.relation.joins(step.from.kind, step.to.kind)
    and not Terms.of(step.link).lacks_years()
    and Terms.of(step.link).years_between(step.from.kind, from, to) is some(years)
    and years.covers(step.years)
}

// The second step leaves from where the first arrives, and if that's a venue, they share a year.
pub spec fn follows_on(first: Step, second: Step) -> Bool {
  first.to == second.from
    and if second.from.kind.is_venue { first.years.overlap(second.years) is not none }
}

pub spec fn runs_between(start: Id, goal: Id, steps: [Step]) -> Bool {
  if steps.size == 0 { return start == goal }
  steps[0].from == start
    and steps[steps.size - 1].to == goal
    and every i in 1..steps.size { steps[i - 1].to == steps[i].from }
}

// The source is a fetched page of one end's record, and it lists a link that leads to the other.
spec fn comes_from_its_source(known: Dossier, step: Step) -> Bool {
  known.answers.get(step.source) is some(:page(page))
    and page.links.has(step.link)
    and step.link.relation.joins(step.from.kind, step.to.kind)
    and ((step.source.id == step.from and known.leads_to(step.link.to, step.to))
      or (step.source.id == step.to and known.leads_to(step.link.to, step.from)))
}

// Both ends have records of their own, so neither is another name for someone else. All the step's
// years are within both lifetimes, and within the link's years if it has any. If a making has none,
// all that dates it is the object's beginning.
spec fn is_possible(known: Dossier, step: Step) -> Bool {
  both_existed(known, step, step.years.first)
    and both_existed(known, step, step.years.last)
    and if step.link.years is some(stated) {
      stated.first <= step.years.first and step.years.last <= stated.last
    } else {
      step.link.relation is not :made or saw_it_begin(known, step)
    }
}

// The object wasn't already there before the person was born, unless it has no known beginning.
spec fn saw_it_begin(known: Dossier, step: Step) -> Bool {
  person = if step.from.kind is :person { step.from } else { step.to }
  object = if step.from.kind is :person { step.to } else { step.from }
  some(:page(page)) = known.answers.get(Request { id: person }) else return false
  year_before_birth = match (page.began, page.ended) {
    (some(born), _) => born - 1
    (none, some(died)) => year_before_longest_life(died)
    (none, none) => return true
  }

  existed(known, object, step.link, records.all_time.first)
    or not existed(known, object, step.link, year_before_birth)
}

// Someone with only a death counts as born 110 years before it, so the year before that is 111
// back. It's one more if that would pass over the year 0, which doesn't count.
spec fn year_before_longest_life(died: Int) -> Int {
  year = died - 110 - 1
  if year < 0 < died { year - 1 } else { year }
}

// The step's years are cut no further than the link and the two lifetimes call for. Otherwise it
// might say "made in 1720" where the record only says "between 1720 and 1722".
pub spec fn has_all_its_years(known: Dossier, step: Step) -> Bool {
  stated = step.link.years else records.all_time
  (step.years.first == stated.first or not both_existed(known, step, step.years.first - 1))
    and (step.years.last == stated.last or not both_existed(known, step, step.years.last + 1))
}

spec fn both_existed(known: Dossier, step: Step, year: Int) -> Bool {
  existed(known, step.from, step.link, year) and existed(known, step.to, step.link, year)
}

// An object with no `began` didn't exist before its first making. But a link that's a dated making
// is taken at its word. For an undated link, a person with only one date existed for no more than
// 110 years from it.
spec fn existed(known: Dossier, id: Id, link: Link, year: Int) -> Bool {
  some(:page(page)) = known.answers.get(Request { id }) else return false
  is_too_far_off = id.kind is :person and link.years is none and match (page.began, page.ended) {
    (some(born), none) => years_from(born, year) > 110
    (none, some(died)) => years_from(year, died) > 110
    else => false
  }

  not is_too_far_off and year <= (page.ended else year) and match page.began {
    some(began) => began <= year
    none =>
      (link.relation is :made and link.years is not none) or not dates.was_made_after(page, year)
  }
}

// There's no year 0, so it's one year from 1 BC to AD 1.
spec fn years_from(earlier: Int, later: Int) -> Int {
  later - earlier - if earlier < 0 < later { 1 } else { 0 }
}

spec fn names_nobody_twice(start: Id, steps: [Step]) -> Bool {
  every i in 0..steps.size {
    if steps[i].to.kind is :person | :object {
      steps[i].to != start and every j in 0..i { steps[j].to != steps[i].to }
    }
  }
}

spec fn meetings_share_a_year(steps: [Step]) -> Bool {
  every i in 1..steps.size {
    if steps[i].from.kind is :workshop | :place {
      steps[i - 1].link.years is not none
        and steps[i].link.years is not none
        and steps[i - 1].years.first <= steps[i].years.last
        and steps[i].years.first <= steps[i - 1].years.last
    }
  }
}
