// Reads a page from the JSON that a server sent.
import json { Json }
import ./records { Id, Link, Page, PageNumber, Relation, Year, Years, all_time }

// A server may write 0 for a year that it doesn't know.
type SentYear = i32

fn known_year(sent: SentYear?) -> Year? { Year.of(try sent) }

fn are_in_order(first: SentYear?, last: SentYear?) -> Bool {
  (known_year(first) else all_time.first) <= (known_year(last) else all_time.last)
}

// A page as a server writes it. Whatever may be left out may also be null.
data SentPage is Json {
  id: Id,
  name: Text,
  began: SentYear?,
  ended: SentYear?,
  pages: PageNumber?,
  links: List<SentLink>,
} where are_in_order(began, ended), "ends before it begins"

// It has a case for each Relation. A link whose relation is any other text may hold anything.
type SentLink =
  | made(Tie)
  | owned(Tie)
  | belonged_to(Tie)
  | lived_in(Tie)
  | kept_in(Tie)
  | unknown(json.Unknown)

SentLink is Json { tag = :member("relation") }

data Tie { to: Id, years: SentYears? }

data SentYears { first: SentYear?, last: SentYear? }
  where are_in_order(first, last), "ends before it begins"

// If only one end is given, it's that year alone. If neither is, the link is undated.
fn SentYears.known(self) -> Years? {
  (first, last) = (known_year(@first), known_year(@last))
  Years { first: try (first else last), last: try (last else first) }
}

fn SentLink.known(self) -> Link? {
  (relation, tie) = match self {
    :made(tie) => (Relation.made, tie)
    :owned(tie) => (Relation.owned, tie)
    :belonged_to(tie) => (Relation.belonged_to, tie)
    :lived_in(tie) => (Relation.lived_in, tie)
    :kept_in(tie) => (Relation.kept_in, tie)
    :unknown(_) => return none
  }

  Link { relation, to: tie.to, years: tie.years?.known() }
}

pub data BadPage { reason: Text }

pub fn parse_page(body: [u8]) -> Page {
  claim if succeeds { result.has_sensible_links() }

  sent = json.decode<SentPage>(body) catch e { fail BadPage { reason: "{e}" } }
  if sent.name.is_blank() { fail BadPage { reason: "it has no name" } }
  links = sent.links.filter_map(link => link.known())
  for link in links {
    if not link.relation.joins(sent.id.kind, link.to.kind) {
      fail BadPage { reason: "{link.relation.name} can't link it to {link.to}" }
    }
  }

  Page {
    id: sent.id,
    name: sent.name,
    began: known_year(sent.began),
    ended: known_year(sent.ended),
    pages: sent.pages else 1,
    skipped_links: sent.links.size - links.size,
    links,
  }
}
