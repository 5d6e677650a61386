// Lemmas about redirects and pages.
part of dossier

// However many redirects are followed, an id stands for one record at most, of its own kind.
pub proof fn leads_to_one(known: Dossier, id: Id, a: Id, b: Id) {
  require known.leads_to(id, a) and known.leads_to(id, b)
  claim a == b and a.kind == id.kind

  prove every hops in 0..=known.answers.size { known.after_redirects(id, hops).kind == id.kind }

  prove every m in 0..=known.answers.size {
    every n in m..=known.answers.size {
      if known.answers.get(Request { id: known.after_redirects(id, m) }) is not some(:moved(_)) {
        known.after_redirects(id, n) == known.after_redirects(id, m)
      }
    }
  }
}

// Reading more doesn't change which record an id stands for, once that has been read.
pub proof fn still_leads_to(known: Dossier, later: Dossier, id: Id, end: Id) {
  require known.grows_into(later) and known.leads_to(id, end) and known.has_read(end)
  claim later.leads_to(id, end)

  prove every hops in 0..=known.answers.size {
    if known.after_redirects(id, hops) == end { later.leads_to(id, end) }
  } by {
    takes_the_same_hops(known, later, id, hops)
  }
}

proof fn takes_the_same_hops(known: Dossier, later: Dossier, id: Id, hops: Int) {
  require known.grows_into(later) and hops >= 0

  spec here = known.after_redirects(id, hops)
  claim if known.has_read(here) or known.has_moved(here) { later.after_redirects(id, hops) == here }

  decreases hops

  if hops > 0 { takes_the_same_hops(known, later, id, hops - 1) }
}

// Once the redirects come back to an id, they repeat for any `count` of hops.
proof fn circle_has_no_end(known: Dossier, id: Id, first: Int, again: Int, count: Int) {
  require 0 <= first < again <= count
  require known.after_redirects(id, first) == known.after_redirects(id, again)
  require every hops in 0..again { known.has_moved(known.after_redirects(id, hops)) }
  claim known.after_redirects(id, count) == known.after_redirects(id, count - (again - first))
  claim every hops in 0..=count { known.has_moved(known.after_redirects(id, hops)) }
  decreases count

  if count > again { circle_has_no_end(known, id, first, again, count - 1) }
}

proof fn too_many_hops_make_a_circle(known: Dossier, id: Id) {
  require every hops in 0..=known.answers.size { known.has_moved(known.after_redirects(id, hops)) }
  claim known.goes_in_a_circle(id)

  if not known.goes_in_a_circle(id) {
    pigeonhole(
      range_list(0, known.answers.size + 1),
      hops => Request { id: known.after_redirects(id, hops) },
      known.answers.keys(),
    )
  }
}

proof fn is_within_the_count(known: Dossier, request: Request, last: PageNumber) {
  require known.answers.has(request)
  require every n in 1..=last { pages_counted(known.answers, request.id, n) <= last }
  claim request.page <= last
  decreases request.page

  prove every n in 1..request.page {
    if known.answers.has(Request { id: request.id, page: n }) { n <= last }
  } by {
    is_within_the_count(known, Request { id: request.id, page: n }, last)
  }
}

// A record that's been read in full can't turn out to have another page.
pub proof fn has_no_other_page(known: Dossier, later: Dossier, request: Request) {
  require known.grows_into(later)
    and known.has_every_page(request.id)
    and later.answers.has(request)
  claim known.answers.get(request) is some(:page(_))
  decreases request.page

  prove every n in 1..request.page {
    if later.answers.has(Request { id: request.id, page: n }) {
      known.answers.get(Request { id: request.id, page: n }) is some(:page(_))
    }
  } by {
    has_no_other_page(known, later, Request { id: request.id, page: n })
  }
}

pub proof fn all_is_read(known: Dossier) {
  require known.has_no_loose_ends(Set()) and not known.has_gap()
  claim known.leaves_nothing_unread()
}
