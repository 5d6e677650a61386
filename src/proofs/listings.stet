// The terms that the proofs of listings.stet use, and a lemma for its callers.
part of listings

spec fn Listings.covers_page(self, known: Dossier, source: Request, page: Page) -> Bool {
  lifetime = known.lifetime_of(source.id)
  (source.page > 1 or known.has_every_page(source.id) or @covers_unread_pages(source.id, lifetime))
    and every link in page.links { @covers_link(known, source.id, lifetime, link) }
}

spec fn Listings.covers_unread_pages(self, record: Id, lifetime: Lifetime) -> Bool {
  @partial.has(record) and every relation: Relation {
    if record.kind == relation.subject or record.kind == relation.target {
      @has_opening(record, lifetime, :unread_page(relation))
    }
  }
}

spec fn Listings.covers_link(
  self,
  known: Dossier,
  record: Id,
  lifetime: Lifetime,
  link: Link,
) -> Bool {
  other = known.record_for(link.to)
  @entries.has(Entry { record, relation: link.relation, years: link.years, other })
    and (other is not none or @has_opening(record, lifetime, :unread_id(link)))
}

spec fn Listings.has_opening(self, record: Id, lifetime: Lifetime, way: Way) -> Bool {
  terms = way.widest_terms()
  if not terms.lacks_years()
      and terms.years_between(record.kind, lifetime, Lifetime {}) is some(years) {
    @openings.has(Opening { record, lifetime, way, years })
  }
}

spec fn Listings.grew_from(self, earlier: Listings) -> Bool {
  (every entry in earlier.entries { @entries.has(entry) })
    and (every record in earlier.partial { @partial.has(record) })
    and every opening in earlier.openings { @openings.has(opening) }
}

proof fn still_covers(earlier: Listings, listed: Listings, known: Dossier, source: Request) {
  require listed.grew_from(earlier)
  claim if known.answers.get(source) is some(:page(page))
      and earlier.covers_page(known, source, page) {
    listed.covers_page(known, source, page)
  }
}

// If a record turns out to list a step, then it might have. Either it's already known to, or one of
// its openings admits the step.
pub proof fn foresees(listed: Listings, known: Dossier, later: Dossier, step: Step) {
  require listed.covers(known) and known.grows_into(later) and known.has_read(step.from)
  require later.lists(step.from, step.link, step.to) and chain.fits_what_is_read(known, step)
  claim listed.might_list(step.from, step.link, step.to)
  claim (known.lists(step.from, step.link, step.to) and known.has_read(step.to))
    or any opening in listed.openings { opening.admits(known, step) }

  if known.has_every_page(step.from) {
    prove every source, _ in later.answers {
      if source.id == step.from and later.page_lists(source, step.link, step.to) {
        is_foreseen(listed, known, step)
      }
    } by {
      dossier.has_no_other_page(known, later, source)
      if known.answers.get(source) is some(:page(page)) {
        prove every link in page.links {
          if link.is_like(step.link) and later.leads_to(link.to, step.to) {
            is_foreseen(listed, known, step)
          }
        } by {
          prove listed.covers_link(known, step.from, known.lifetime_of(step.from), link)
          if known.record_for(link.to) is some(other) {
            dossier.still_leads_to(known, later, link.to, other)
            dossier.leads_to_one(later, link.to, other, step.to)
          }
        }
      }
    }
  } else {
    prove listed.covers_unread_pages(step.from, known.lifetime_of(step.from))
    prove listed.has_opening(
      step.from,
      known.lifetime_of(step.from),
      :unread_page(step.link.relation),
    )
  }
}

spec fn is_foreseen(listed: Listings, known: Dossier, step: Step) -> Bool {
  listed.might_list(step.from, step.link, step.to)
    and ((known.lists(step.from, step.link, step.to) and known.has_read(step.to))
      or any opening in listed.openings { opening.admits(known, step) })
}
