// Lets a test write records in a line each, as in
//
//     people/ada 1690-1750: made objects/jug 1720, belonged_to workshops/forge 1710-1730
//     people/ada-f -> people/ada
//
// A second line for the same id is that record's next page. A lifetime of ?-1750 has no `began`,
// and one of 1690-? has no `ended`.
import ./dossier { Answer, Dossier, Request }
import ./records { Id, Link, Page, Relation, Year, Years }

pub fn id(text: Str) -> Id { records.parse_id(text) else panic("bad id") }

pub fn years(text: Str) -> Years {
  (first, last) = text.cut('-')
  Years { first: year(first), last: year(last else first) }
}

fn year(text: Str) -> Year { Year(text.to_int() else panic("bad year")) }

fn lifetime(text: Str) -> (Year?, Year?) {
  (began, ended) = text.cut('-')
  (year_if_known(began), year_if_known(ended else began))
}

fn year_if_known(text: Str) -> Year? {
  if text == "?" { none } else { year(text) }
}

fn link(text: Str) -> Link {
  words = text.words().list()
  relation = Relation.from_name(words[0]) else panic("bad relation")
  Link { relation, to: id(words[1]), years: words.get(2).map(word => years(word)) }
}

pub fn answers(text: Str) -> Map<Request, Answer> {
  var sketched = Map<Request, Answer>(), lines_seen = Map<Id, Int>()
  lines = text.lines()
  for line in lines {
    (head, links) = line.cut(':')
    words = head.words().list()
    own_id = id(words[0])
    if words is [_, "->", to] {
      sketched[Request { id: own_id }] = :moved(id(to))
      continue
    }

    (began, ended) = words.get(1).map(word => lifetime(word)) else (none, none)
    lines_seen.increment(own_id)
    sketched[Request { id: own_id, page: lines_seen[own_id] }] = :page(Page {
      id: own_id,
      name: own_id.key,
      began,
      ended,
      pages: lines.count(other => other.cut(':').0.words().first() == words[0]),
      links: (links else "").split(',').filter(part => not part.is_blank()).map(part => link(part)),
    })
  }

  sketched
}

// Returns a dossier in which all of these records have been fetched. `unasked` and `failed` list
// the exceptions, as in "people/ada places/york?page=2".
pub fn fetched(text: Str, unasked: Str = "", failed: Str = "") -> Dossier {
  var known = Dossier.new()
  for request, answer in answers(text) {
    if unasked.words().has("{request}") { continue }
    known.add(request, if failed.words().has("{request}") { :failed("") } else { answer })
  }

  known
}
