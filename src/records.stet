// What the two servers say: ids, years, links and the pages that records come in.
import json { Json }

// ## Ids

pub table Server | title: Str {
  collection     | "the collection server"
  register       | "the register"
}

// People and objects meet at a venue. Between themselves they're linked directly.
pub table Kind | folder: Str | server: Server | is_venue: Bool {
  object       | "objects"   | :collection    | false
  place        | "places"    | :collection    | true
  person       | "people"    | :register      | false
  workshop     | "workshops" | :register      | true
}

// A key goes into a URL as it is, so it has only one spelling and can't name another path.
pub type Key = Text where is_key(it), "must be letters, digits, and . _ or - after the first"

fn is_key(text: Str) -> Bool {
  first = text.get(0) else return false
  (first.is_letter() or first.is_digit())
    and text.bytes.all(byte => byte.is_letter() or byte.is_digit() or byte is '.' | '_' | '-')
}

// Written as "people/ada-finch".
pub data Id { kind: Kind, key: Key }

pub Id is Shown {
  fn text(self) -> Text { "{@kind.folder}/{@key}" }
}

pub Id is FromText {
  misfit = "must be an id, such as people/ada-finch"

  fn read(text: Str) -> Id? { parse_id(text) }
}

pub fn parse_id(text: Str) -> Id? {
  (folder, key) = text.cut('/')
  kind = try Kind.all.first_where(each => each.folder == folder)
  Id { kind, key: try Key.of(try key) }
}

// ## Years

// A negative year is BC. There's no year 0, so no sentence can give one.
pub type Year = i32 where it != 0

// Both ends are included.
pub data Years is Json { first: Year, last: Year } where first <= last, "ends before it begins"

pub const all_time = Years { first: i32.min_value(), last: i32.max_value() }

// Returns the years that are in both, or none if there aren't any.
pub fn Years.overlap(self, other: Years) -> Years? {
  first = max(@first, other.first)
  last = min(@last, other.last)
  if first <= last { Years { first, last } } else { none }
}

pub fn Years.covers(self, other: Years) -> Bool { @first <= other.first and other.last <= @last }

// ## Records

// Each relation joins two kinds of record, and reads from its subject to its target, whichever of
// the two records lists it.
pub table Relation | subject: Kind | target: Kind {
  made             | :person       | :object
  owned            | :person       | :object
  belonged_to      | :person       | :workshop
  lived_in         | :person       | :place
  kept_in          | :object       | :place
}

pub fn Relation.joins(self, a: Kind, b: Kind) -> Bool {
  (a == @subject and b == @target) or (a == @target and b == @subject)
}

pub data Link { relation: Relation, to: Id, years: Years? }

pub spec fn Link.is_like(self, other: Link) -> Bool {
  @relation == other.relation and @years == other.years
}

pub type PageNumber = Int where 1 <= it

// One page of a record. `pages` is how many the record has. `began` and `ended` are the years of a
// birth and a death, or the like, where they're known. `skipped_links` counts the links that were
// left out of `links`, as their relations are unknown.
pub data Page {
  id: Id,
  name: Text,
  began: Year? = none,
  ended: Year? = none,
  pages: PageNumber = 1,
  links: List<Link>,
  skipped_links: Size = 0,
} where (began else all_time.first) <= (ended else all_time.last)

const most_ordinary_links = 50

// Judges a record's size by its first page, taking the others to be as long.
pub fn Page.is_huge(self) -> Bool {
  claim result == ((@links.size + @skipped_links) * @pages > 50)

  @links.size + @skipped_links > most_ordinary_links / @pages
}

pub spec fn Page.has_sensible_links(self) -> Bool {
  every link in @links { link.relation.joins(@id.kind, link.to.kind) }
}
