// The rules about dates: when a record counts as having existed, and which years that leaves for a
// link. chain.stet states them again for the proofs, and adds the rule for meetings.
import ./records { Kind, Link, Page, Relation, Year, Years, all_time }

// ## A record's lifetime

// `stated` is from a record's `began` to its `ended`, with an end of `all_time` for one that's
// unknown. `presumed` is what counts for an undated link, and is only shorter for a person with
// just one of those dates. Only an object with no `began` can have a `first_making`, which may even
// be after it ended.
pub data Lifetime {
  stated: Years = all_time,
  presumed: Years = all_time,
  first_making: Year? = none,
} where stated.covers(presumed)

const longest_life = 110

// A record's lifetime comes from its first page alone.
pub fn Lifetime.from_page(page: Page) -> Lifetime {
  stated = Years { first: page.began else all_time.first, last: page.ended else all_time.last }
  presumed = match (page.id.kind, page.began, page.ended) {
    (:person, some(born), none) => Years { ..stated, last: moved_by(born, longest_life) }
    (:person, none, some(died)) => Years { ..stated, first: moved_by(died, -longest_life) }
    else => stated
  }

  Lifetime {
    stated,
    presumed,
    first_making: if page.began is none { first_making(page) } else { none },
  }
}

// Returns the year that's this many later, or earlier if `count` is negative. There's no year 0 to
// count, and nothing is dated beyond the ends of `all_time`.
fn moved_by(year: Year, count: i32) -> Year {
  var moved = Int(year) + count
  if year < 0 <= moved { moved += 1 } else if moved <= 0 < year { moved -= 1 }
  Year(moved.clamp(all_time.first, all_time.last))
}

fn first_making(page: Page) -> Year? {
  claim every year: Int {
    was_made_after(page, year) == (result is some(made) and year < made)
  }

  if page.id.kind is not :object { return none }
  page.links.filter_map(link => Terms.of(link).start_of_making()).min()
}

// It's an object's page that dates some makings, and they all start after this year.
pub spec fn was_made_after(page: Page, year: Int) -> Bool {
  page.id.kind is :object
    and (any link in page.links { link.relation is :made and link.years is not none })
    and every link in page.links {
      if link.relation is :made and link.years is some(made) { year < made.first }
    }
}

// ## A link's years

// All that these rules need of a link, which is the same from either end.
pub data Terms { relation: Relation, years: Years? }

pub fn Terms.of(link: Link) -> Terms { Terms { relation: link.relation, years: link.years } }

// Returns the years of this link in which both its ends existed, unless their lifetimes rule it
// out. `from_kind` is the kind of record that has the lifetime `from`.
pub fn Terms.years_between(self, from_kind: Kind, from: Lifetime, to: Lifetime) -> Years? {
  (from_years, to_years) = (try from.for_link(self), try to.for_link(self))
  if @has_late_maker(from_kind, from_years, to_years) { return none }
  (try from_years.overlap(to_years)).overlap(@years else all_time)
}

// Returns the years that one end's lifetime leaves for a link, if there are any. A dated making is
// taken at its word, and for any other link the first making counts as `began`.
pub fn Lifetime.for_link(self, link: Terms) -> Years? {
  if link.start_of_making() is not none { return @stated }
  years = if link.years is none { @presumed } else { @stated }
  years.overlap(Years { ..all_time, first: @first_making else all_time.first })
}

// An object outlives its maker, so lifetimes that overlap aren't enough for an undated making. The
// maker has to have been born by the year that the object began, if that's known. `from` and `to`
// are the two ends' lifetimes, in either order, and `from_kind` says which is which.
pub fn Terms.has_late_maker(self, from_kind: Kind, from: Years, to: Years) -> Bool {
  (maker, object) = if from_kind is :person { (from, to) } else { (to, from) }
  @relation is :made
    and @years is none
    and known_beginning(object) is some(began)
    and began < maker.first
}

// A lifetime with no known beginning starts with `all_time`. So one that's really said to begin in
// that earliest year counts as unknown too.
fn known_beginning(lifetime: Years) -> Year? {
  if lifetime.first == all_time.first { none } else { lifetime.first }
}

// A link to a workshop or a place can't show a meeting without years, so it can't be a step.
pub fn Terms.lacks_years(self) -> Bool { @years is none and @relation.target.is_venue }

// Returns the year that the work started, if it's a dated making.
fn Terms.start_of_making(self) -> Year? {
  if @relation is :made { @years?.first } else { none }
}
