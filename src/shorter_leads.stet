// Chooses what shorter_chain.stet asks for next. Clearing up either object's doubts is enough to
// settle a chain, so it works from the one where that looks cheaper.
import ./dossier { Dossier, Request }
import ./records { Id }
import ./shortcuts { Doubt, Doubts }

// This many requests at one end are worth making before paging through a huge record at the other.
const few_requests = 50

// Returns up to `count` requests that could help to find a chain of fewer steps than `length`, or
// to rule one out. It returns none only if all that's in doubt has been asked for.
pub fn to_shorten_a_chain(
  known: Dossier,
  doubts: Doubts,
  length: Int,
  count: Size,
) -> Set<Request> {
  claim every request in result { known.wants(request) }
  claim every request in result { request.page == 1 or doubts.are_about(request.id) }
  claim if count > 0 and result.is_empty() {
    every doubt in doubts.from_start { was_asked_about(known, doubt) }
      and every doubt in doubts.from_goal { was_asked_about(known, doubt) }
  }

  shared = shortening_leads(known, doubts, length)
  if not shared.is_empty() { return Set.of(shared.first_items(count)) }

  one = Agenda.of(known, doubts.from_start, count)
  other = Agenda.of(known, doubts.from_goal, count)
  (cheaper, dearer) = if other.cost() < one.cost() { (other, one) } else { (one, other) }
  if cheaper.ready.cost > 0 { return cheaper.ready.requests }
  if 0 < dearer.ready.cost <= few_requests { return dearer.ready.requests }
  if cheaper.paging.cost > 0 { return cheaper.paging.requests }
  if dearer.ready.cost > 0 { dearer.ready.requests } else { dearer.paging.requests }
}

pub spec fn was_asked_about(known: Dossier, doubt: Doubt) -> Bool {
  match doubt.way {
    :unread_id(link) => if known.resolve(link.to) is some(end) { known.has_asked_for(end) }
    :unread_page(_) => known.has_no_page_to_ask_for(doubt.record)
  }
}

// A doubt only outlasts being asked about if something couldn't be read.
pub proof fn is_left_by_a_gap(known: Dossier, doubt: Doubt) {
  require doubt.is_real(known) and was_asked_about(known, doubt)
  claim known.has_gap()
}

// Returns the unread ids that may well make a shorter chain, as both ends name them. Those that
// would make the shortest come first.
fn shortening_leads(known: Dossier, doubts: Doubts, length: Int) -> List<Request> {
  claim every request in result { known.wants(request) and request.page == 1 }

  from_goal = steps_to_ids(known, doubts.from_goal)
  var lengths = List<(Request, Int)>()
  for request, steps in steps_to_ids(known, doubts.from_start) {
    rest = from_goal.get(request) else continue
    if steps + rest < length { lengths.push((request, steps + rest)) }
  }

  lengths.sorted_by(each => each.1).map(each => each.0)
}

fn steps_to_ids(known: Dossier, doubts: [Doubt]) -> Map<Request, Int> {
  claim every request, _ in result { known.wants(request) and request.page == 1 }

  var fewest = Map<Request, Int>()
  for doubt in doubts {
    :unread_id(link) = doubt.way else continue
    request = request_for(known, link.to) else continue
    steps = doubt.steps + 1
    fewest[request] = min(steps, fewest.get(request) else steps)
  }

  fewest
}

// Returns none if it's been asked for, and couldn't be read.
fn request_for(known: Dossier, named: Id) -> Request? {
  end = try known.resolve(named)
  if known.has_asked_for(end) { none } else { Request { id: end } }
}

// ## One object's side

// `requests` are the first few of some, and `cost` is how many there are in all. Records may claim
// any number of pages, so that needn't fit in an Int.
data Work { requests: Set<Request> = Set(), cost: i128 = 0 }

spec fn Work.is_sound(self) -> Bool { @cost == 0 or (@cost > 0 and not @requests.is_empty()) }

spec fn Work.only_pages_through(self, doubts: [Doubt]) -> Bool {
  every request in @requests { request.page == 1 or shortcuts.is_about(doubts, request.id) }
}

fn Work.add(edit self, requests: [Request], cost: Int, count: Size) {
  claim every request in @requests { (old @requests).has(request) or requests.has(request) }
  claim @cost == old @cost + cost
  claim if not (old @requests).is_empty() or (count > 0 and not requests.is_empty()) {
    not @requests.is_empty()
  }

  @cost += cost
  for request in requests {
    if @requests.size < count { @requests.add(request) }
  }
}

// `paging` is for huge records' other pages. The ids that those records list are `waiting` until
// they've been paged through, since any page may name someone whom the other end does too.
data Agenda { ready: Work = Work {}, paging: Work = Work {}, waiting: Size = 0 }

fn Agenda.cost(self) -> i128 { @ready.cost + @paging.cost + @waiting }

fn Agenda.of(known: Dossier, doubts: [Doubt], count: Size) -> Agenda {
  claim every request in result.ready.requests { known.wants(request) }
  claim every request in result.paging.requests { known.wants(request) }
  claim result.ready.only_pages_through(doubts) and result.paging.only_pages_through(doubts)
  claim if count > 0 { result.ready.is_sound() and result.paging.is_sound() }
  claim if count > 0 and result.ready.cost == 0 and result.paging.cost == 0 {
    every doubt in doubts { was_asked_about(known, doubt) }
  }

  var agenda = Agenda {}, seen = Set<Id>(), being_paged = Set<Id>()
  nearest_first = doubts.sorted_by(each => (each.steps, each.way is :unread_id(_)))
  for at, doubt in nearest_first {
    invariant agenda.ready.only_pages_through(doubts) and agenda.paging.only_pages_through(doubts)
    invariant if count > 0 { agenda.ready.is_sound() and agenda.paging.is_sound() }
    invariant if count > 0 and agenda.ready.cost == 0 and agenda.paging.cost == 0 {
      being_paged.is_empty()
        and (every id in seen { known.has_no_page_to_ask_for(id) and known.has_asked_for(id) })
        and every i in 0..at { was_asked_about(known, nearest_first[i]) }
    }

    if doubt.way is :unread_id(link) {
      request = request_for(known, link.to) else continue
      if not seen.add(request.id) { continue }
      if being_paged.has(doubt.record) {
        agenda.waiting += 1
      } else {
        agenda.ready.add([request], 1, count)
      }
    } else if seen.add(doubt.record) {
      pages = known.unread_pages(doubt.record, count)
      next = pages.first() else continue
      first = known.page(Request { id: doubt.record }) else panic("a doubt's record has been read")
      cost = max(first.pages - next.page + 1, pages.size)
      if first.is_huge() {
        being_paged.add(doubt.record)
        agenda.paging.add(pages, cost, count)
      } else {
        agenda.ready.add(pages, cost, count)
      }
    }
  }

  agenda
}
