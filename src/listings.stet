// What the records that have been read might list, once all their pages and ids are known.
part proofs/listings

import ./chain { Step }
import ./dossier { Dossier, Request }
import ./records { Id, Kind, Lifetime, Link, Page, Relation, Years }

// A link of a record that's been read, whose other end isn't known. Either it's listed, to an id
// that hasn't been read, or it stands for any link of its relation on a page that hasn't. Then it
// has the widest years, and its `to` means nothing.
//
// `lifetime` is the record's, and `years` are the link's, cut down to that.
pub data Opening { record: Id, lifetime: Lifetime, link: Link, is_listed: Bool, years: Years }

pub fn Opening.leads_to(self) -> Kind {
  relation = @link.relation
  if @record.kind == relation.subject { relation.target } else { relation.subject }
}

// `other` is none if the link's id hasn't been read.
data Entry { record: Id, relation: Relation, years: Years?, other: Id? }

// The `partial` records have a page that's unread or unreadable.
pub type Listings {
  entries: Set<Entry> = Set(),
  partial: Set<Id> = Set(),
  pub readonly openings: List<Opening> = [],
}

pub fn Listings.of(known: Dossier) -> Listings {
  claim result.covers(known)
  claim every opening in result.openings { opening.is_open(known) }

  var listings = Listings {}
  for source, answer in known.answers {
    invariant every opening in listings.openings { opening.is_open(known) }
    invariant every done, its_answer in known.answers {
      if not _rest.has(done) and its_answer is :page(page) {
        listings.covers_page(known, done, page)
      }
    }

    :page(page) = answer else continue
    lifetime = known.lifetime_of(source.id)
    spec before = listings
    if source.page == 1 and not known.has_read_all_of(source.id) {
      listings.add_unread_pages(source.id, lifetime)
    }

    for at, link in page.links {
      invariant listings.grew_from(before)
      invariant every opening in listings.openings { opening.is_open(known) }
      invariant source.page > 1
        or known.has_every_page(source.id)
        or listings.covers_unread_pages(source.id, lifetime)
      invariant every i in 0..at {
        listings.covers_link(known, source.id, lifetime, page.links[i])
      }

      listings.add_link(known, source.id, lifetime, link)
    }

    prove listings.covers_page(known, source, page)
    prove every done, its_answer in known.answers {
      if its_answer is :page(its_page) and before.covers_page(known, done, its_page) {
        listings.covers_page(known, done, its_page)
      }
    } by {
      still_covers(before, listings, known, done)
    }
  }

  listings
}

fn Listings.add_unread_pages(edit self, record: Id, lifetime: Lifetime) {
  claim @grew_from(old self) and @covers_unread_pages(record, lifetime)
  claim every opening in @openings {
    (old @openings).has(opening) or (opening.record == record and not opening.is_listed)
  }

  @partial.add(record)
  for relation in Relation.all {
    if record.kind != relation.subject and record.kind != relation.target { continue }
    link = Link { relation, to: record, years: records.all_time }
    @add_opening(record, lifetime, link, is_listed: false)
  }
}

fn Listings.add_link(edit self, known: Dossier, record: Id, lifetime: Lifetime, link: Link) {
  claim @grew_from(old self) and @covers_link(known, record, lifetime, link)
  claim every opening in @openings { (old @openings).has(opening) or opening.is_open(known) }

  other = known.record_for(link.to)
  if other is none { @add_opening(record, lifetime, link, is_listed: true) }
  @entries.add(Entry { record, relation: link.relation, years: link.years, other })
}

// Leaves out a link that couldn't be a step, whatever is at its other end.
fn Listings.add_opening(edit self, record: Id, lifetime: Lifetime, link: Link, is_listed: Bool) {
  claim @grew_from(old self) and @has_opening(record, lifetime, link, is_listed)

  if link.lacks_years() { return }
  years = link.years_between(record.kind, lifetime, Lifetime {}) else return
  @openings.push(Opening { record, lifetime, link, is_listed, years })
}

pub fn Listings.might_both_list(self, one: Id, link: Link, other: Id) -> Bool {
  @might_list(one, link, other) and @might_list(other, link, one)
}

// Whether `record` has been read, and might have a link to `other` with this one's relation and
// years.
pub fn Listings.might_list(self, record: Id, link: Link, other: Id) -> Bool {
  entry = Entry { record, relation: link.relation, years: link.years, other }
  @partial.has(record) or @entries.has(entry) or @entries.has(Entry { ..entry, other: none })
}

// ## Nothing is made up or left out

pub spec fn Opening.is_open(self, known: Dossier) -> Bool {
  if @is_listed {
    known.record_for(@link.to) is none
  } else {
    known.has_read(@record) and not known.has_every_page(@record)
  }
}

pub spec fn Listings.covers(self, known: Dossier) -> Bool {
  every source, answer in known.answers {
    if answer is :page(page) { @covers_page(known, source, page) }
  }
}

// A step from a record that's been read could be what this opening turns out to be.
pub spec fn Opening.admits(self, known: Dossier, step: Step) -> Bool {
  @record == step.from
    and @lifetime == known.lifetime_of(step.from)
    and @link.relation == step.link.relation
    and (if @is_listed { @link.years == step.link.years } else { @link.years == records.all_time })
    and @years.covers(step.years)
}
