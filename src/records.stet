// What the two servers say: ids, years, links and the pages that records come in.
import json { Json }

// ## Ids

pub table Server | title: Str {
  collection     | "the collection server"
  register       | "the register"
}

// People and objects meet at a venue. Between themselves they're linked directly.
pub table Kind | folder: Str | server: Server | is_venue: Bool {
  object       | "objects"   | :collection    | false
  place        | "places"    | :collection    | true
  person       | "people"    | :register      | false
  workshop     | "workshops" | :register      | true
}

// A key goes into a URL as it is, so it has only one spelling and can't name another path.
pub type Key = Text where is_key(it), "must be letters, digits, and . _ or - after the first"

fn is_key(text: Str) -> Bool {
  first = text.get(0) else return false
  (first.is_letter() or first.is_digit())
    and text.bytes.all(byte => byte.is_letter() or byte.is_digit() or byte is '.' | '_' | '-')
}

// Written as "people/ada-finch".
pub data Id { kind: Kind, key: Key }

pub Id is Shown {
  fn text(self) -> Text { "{@kind.folder}/{@key}" }
}

pub Id is FromText {
  misfit = "must be an id, such as people/ada-finch"

  fn read(text: Str) -> Id? { parse_id(text) }
}

pub fn parse_id(text: Str) -> Id? {
  (folder, key) = text.cut('/')
  kind = try Kind.all.first_where(each => each.folder == folder)
  Id { kind, key: try Key.of(try key) }
}

// ## Years

// A negative year is BC. There's no year 0, so no sentence can give one.
pub type Year = i32 where it != 0

// Both ends are included.
pub data Years is Json { first: Year, last: Year } where first <= last, "ends before it begins"

pub const all_time = Years { first: i32.min_value(), last: i32.max_value() }

// Returns the years that are in both, or none if there aren't any.
pub fn Years.overlap(self, other: Years) -> Years? {
  first = max(@first, other.first)
  last = min(@last, other.last)
  if first <= last { Years { first, last } } else { none }
}

pub fn Years.covers(self, other: Years) -> Bool { @first <= other.first and other.last <= @last }

// Returns the year that's this many later, or earlier if `count` is negative. There's no year 0 to
// count, and nothing is dated beyond the ends of `all_time`.
fn moved_by(year: Year, count: i32) -> Year {
  var moved = Int(year) + count
  if year < 0 <= moved { moved += 1 } else if moved <= 0 < year { moved -= 1 }
  Year(moved.clamp(all_time.first, all_time.last))
}

// ## Records

// Each relation joins two kinds of record, and reads from its subject to its target, whichever of
// the two records lists it.
pub table Relation | subject: Kind | target: Kind {
  made             | :person       | :object
  owned            | :person       | :object
  belonged_to      | :person       | :workshop
  lived_in         | :person       | :place
  kept_in          | :object       | :place
}

pub fn Relation.joins(self, a: Kind, b: Kind) -> Bool {
  (a == @subject and b == @target) or (a == @target and b == @subject)
}

pub data Link { relation: Relation, to: Id, years: Years? }

pub spec fn Link.is_like(self, other: Link) -> Bool {
  @relation == other.relation and @years == other.years
}

// All that the rules about dates need of a link, which is the same from either end.
pub data Terms { relation: Relation, years: Years? }

pub fn Link.terms(self) -> Terms { Terms { relation: @relation, years: @years } }

// Returns the year that the work started, if it's a dated making.
fn Terms.start_of_making(self) -> Year? {
  if @relation is :made { @years?.first } else { none }
}

// A link to a workshop or a place can't show a meeting without years, so it can't be a step.
pub fn Terms.lacks_years(self) -> Bool { @years is none and @relation.target.is_venue }

// An object outlives its maker, so lifetimes that overlap aren't enough for an undated making. The
// maker has to have been born by the year that the object began, if that's known. `from` and `to`
// are the two ends' lifetimes, in either order, and `from_kind` says which is which.
pub fn Terms.has_late_maker(self, from_kind: Kind, from: Years, to: Years) -> Bool {
  (maker, object) = if from_kind is :person { (from, to) } else { (to, from) }
  @relation is :made and @years is none and all_time.first < object.first < maker.first
}

// `stated` is from a record's `began` to its `ended`. `presumed` is what counts for an undated
// link, and is only shorter for a person with just one of those dates. Only an object with no
// `began` can have a `first_making`, which may even be after it ended.
pub data Lifetime {
  stated: Years = all_time,
  presumed: Years = all_time,
  first_making: Year? = none,
} where stated.covers(presumed)

// Returns the years that one end's lifetime leaves for this link, if there are any. A dated making
// is taken at its word, and for any other link the first making counts as `began`.
pub fn Lifetime.for_link(self, link: Terms) -> Years? {
  if link.start_of_making() is not none { return @stated }
  years = if link.years is none { @presumed } else { @stated }
  years.overlap(Years { ..all_time, first: @first_making else all_time.first })
}

// Returns the years of this link in which both its ends existed, unless their lifetimes rule it
// out. `from_kind` is the kind of record that has the lifetime `from`.
pub fn Terms.years_between(self, from_kind: Kind, from: Lifetime, to: Lifetime) -> Years? {
  (from_years, to_years) = (try from.for_link(self), try to.for_link(self))
  if @has_late_maker(from_kind, from_years, to_years) { return none }
  (try from_years.overlap(to_years)).overlap(@years else all_time)
}

pub type PageNumber = Int where 1 <= it

// One page of a record. `pages` is how many the record has. `began` and `ended` are the years of a
// birth and a death, or the like, where they're known. `skipped_links` counts the links that were
// left out of `links`, as their relations are unknown.
pub data Page {
  id: Id,
  name: Text,
  began: Year? = none,
  ended: Year? = none,
  pages: PageNumber = 1,
  links: List<Link>,
  skipped_links: Size = 0,
} where (began else all_time.first) <= (ended else all_time.last)

const longest_life = 110

// A record's lifetime is that of its first page.
pub fn Page.lifetime(self) -> Lifetime {
  stated = Years { first: @began else all_time.first, last: @ended else all_time.last }
  presumed = match (@id.kind, @began, @ended) {
    (:person, some(born), none) => Years { ..stated, last: moved_by(born, longest_life) }
    (:person, none, some(died)) => Years { ..stated, first: moved_by(died, -longest_life) }
    else => stated
  }

  Lifetime { stated, presumed, first_making: if @began is none { @first_making() } else { none } }
}

fn Page.first_making(self) -> Year? {
  claim every year: Int {
    @was_made_after(year) == (result is some(made) and year < made)
  }

  if @id.kind is not :object { return none }
  @links.filter_map(link => link.terms().start_of_making()).min()
}

// It's an object's page that dates some makings, and they all start after this year.
pub spec fn Page.was_made_after(self, year: Int) -> Bool {
  @id.kind is :object
    and (any link in @links { link.relation is :made and link.years is not none })
    and every link in @links {
      if link.relation is :made and link.years is some(made) { year < made.first }
    }
}

const most_ordinary_links = 50

// Judges a record's size by its first page, taking the others to be as long.
pub fn Page.is_huge(self) -> Bool {
  claim result == ((@links.size + @skipped_links) * @pages > 50)

  @links.size + @skipped_links > most_ordinary_links / @pages
}

pub spec fn Page.has_sensible_links(self) -> Bool {
  every link in @links { link.relation.joins(@id.kind, link.to.kind) }
}
