// What the records that have been read might list, once all their pages and ids are known.
part proofs/listings

import ./chain { Step }
import ./dates { Lifetime, Terms }
import ./dossier { Dossier, Request }
import ./records { Id, Kind, Link, Page, Relation, Years }

// How a record that's been read may lead to one that isn't known.
pub type Way =
  | unread_id(Link)        // It lists this link, to an id that hasn't been read.
  | unread_page(Relation)  // A page that hasn't been read might list any link of this relation.

// Returns the terms of its link, unless that's on a page that hasn't been read.
pub fn Way.known_terms(self) -> Terms? {
  match self {
    :unread_id(link) => Terms.of(link)
    :unread_page(_) => none
  }
}

// Returns the terms that leave the most years, of any link that it could be.
pub fn Way.widest_terms(self) -> Terms {
  match self {
    :unread_id(link) => Terms.of(link)
    :unread_page(relation) => Terms { relation, years: records.all_time }
  }
}

// `lifetime` is the record's, and `years` are the most that a step by this way could have.
pub data Opening { record: Id, lifetime: Lifetime, way: Way, years: Years }

pub fn Opening.relation(self) -> Relation { @way.widest_terms().relation }

pub fn Opening.leads_to(self) -> Kind {
  relation = @relation()
  if @record.kind == relation.subject { relation.target } else { relation.subject }
}

// `other` is none if the link's id hasn't been read.
data Entry { record: Id, relation: Relation, years: Years?, other: Id? }

// The `partial` records have a page that's unread or unreadable.
pub type Listings {
  entries: Set<Entry> = Set(),
  partial: Set<Id> = Set(),
  pub readonly openings: List<Opening> = [],
}

pub fn Listings.of(known: Dossier) -> Listings {
  claim result.covers(known)
  claim every opening in result.openings { opening.is_open(known) }

  var listings = Listings {}
  for source, answer in known.answers {
    invariant every opening in listings.openings { opening.is_open(known) }
    invariant every done, its_answer in known.answers {
      if not _rest.has(done) and its_answer is :page(page) {
        listings.covers_page(known, done, page)
      }
    }

    :page(page) = answer else continue
    lifetime = known.lifetime_of(source.id)
    spec before = listings
    if source.page == 1 and not known.has_read_all_of(source.id) {
      listings.add_unread_pages(source.id, lifetime)
    }

    for at, link in page.links {
      invariant listings.grew_from(before)
      invariant every opening in listings.openings { opening.is_open(known) }
      invariant source.page > 1
        or known.has_every_page(source.id)
        or listings.covers_unread_pages(source.id, lifetime)
      invariant every i in 0..at {
        listings.covers_link(known, source.id, lifetime, page.links[i])
      }

      listings.add_link(known, source.id, lifetime, link)
    }

    prove listings.covers_page(known, source, page)
    prove every done, its_answer in known.answers {
      if its_answer is :page(its_page) and before.covers_page(known, done, its_page) {
        listings.covers_page(known, done, its_page)
      }
    } by {
      still_covers(before, listings, known, done)
    }
  }

  listings
}

fn Listings.add_unread_pages(edit self, record: Id, lifetime: Lifetime) {
  claim @grew_from(old self) and @covers_unread_pages(record, lifetime)
  claim every opening in @openings {
    (old @openings).has(opening) or (opening.record == record and opening.way is :unread_page(_))
  }

  @partial.add(record)
  for relation in Relation.all {
    if record.kind != relation.subject and record.kind != relation.target { continue }
    @add_opening(record, lifetime, :unread_page(relation))
  }
}

fn Listings.add_link(edit self, known: Dossier, record: Id, lifetime: Lifetime, link: Link) {
  claim @grew_from(old self) and @covers_link(known, record, lifetime, link)
  claim every opening in @openings { (old @openings).has(opening) or opening.is_open(known) }

  other = known.record_for(link.to)
  if other is none { @add_opening(record, lifetime, :unread_id(link)) }
  @entries.add(Entry { record, relation: link.relation, years: link.years, other })
}

// Leaves out a way that couldn't be a step, whatever is at its other end.
fn Listings.add_opening(edit self, record: Id, lifetime: Lifetime, way: Way) {
  claim @grew_from(old self) and @has_opening(record, lifetime, way)

  terms = way.widest_terms()
  if terms.lacks_years() { return }
  years = terms.years_between(record.kind, lifetime, Lifetime {}) else return
  @openings.push(Opening { record, lifetime, way, years })
}

pub fn Listings.might_both_list(self, one: Id, link: Link, other: Id) -> Bool {
  @might_list(one, link, other) and @might_list(other, link, one)
}

// Whether `record` has been read, and might have a link to `other` with this one's relation and
// years.
pub fn Listings.might_list(self, record: Id, link: Link, other: Id) -> Bool {
  entry = Entry { record, relation: link.relation, years: link.years, other }
  @partial.has(record) or @entries.has(entry) or @entries.has(Entry { ..entry, other: none })
}

// ## Nothing is made up or left out

pub spec fn Opening.is_open(self, known: Dossier) -> Bool { @way.is_open(known, @record) }

pub spec fn Way.is_open(self, known: Dossier, record: Id) -> Bool {
  match self {
    :unread_id(link) => known.record_for(link.to) is none
    :unread_page(_) => known.has_read(record) and not known.has_every_page(record)
  }
}

pub spec fn Listings.covers(self, known: Dossier) -> Bool {
  every source, answer in known.answers {
    if answer is :page(page) { @covers_page(known, source, page) }
  }
}

// A step from a record that's been read could be what this opening turns out to be.
pub spec fn Opening.admits(self, known: Dossier, step: Step) -> Bool {
  @record == step.from
    and @lifetime == known.lifetime_of(step.from)
    and match @way {
      :unread_id(link) => link.is_like(step.link)
      :unread_page(relation) => relation == step.link.relation
    }
    and @years.covers(step.years)
}
