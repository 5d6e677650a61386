// A slow model of the shortest chain that a dossier could turn out to hold, if every link of it is
// listed alike at both ends. It tries every link between every two records, a year at a time, and
// calls none of the program's code. It's for the years of small_worlds.tests.
import ./dossier { Answer, Request }
import ./records { Id, Kind, Page, Relation, Year, Years }
import ./small_worlds { last_year, on_the_calendar }

const calendar: List<Year> = List.filled_by(last_year + 1, year => Year(on_the_calendar(year)))

// `other` is none if the link's id hasn't been read.
data Listed { relation: Relation, years: Years?, other: Id? }

// One with no `page` stands for all the unread records of its kind.
data Record { kind: Kind, page: Page? = none, is_whole: Bool = false, links: List<Listed> = [] }

fn record_read_for(answers: Map<Request, Answer>, id: Id) -> Id? {
  var current = id
  for _ in 0..=answers.size {
    match answers.get(Request { id: current }) {
      some(:page(_)) => return current
      some(:moved(next)) => current = next
      else => return none
    }
  }

  none
}

fn records_in(answers: Map<Request, Answer>) -> List<Record> {
  var found = Kind.all.map(kind => Record { kind })
  for request, answer in answers {
    :page(first) = answer else continue
    if request.page > 1 { continue }

    var links = Set<Listed>(), pages_read = 0
    for number in 1..=first.pages {
      some(:page(page)) = answers.get(Request { id: first.id, page: number }) else continue
      pages_read += 1
      for link in page.links {
        other = record_read_for(answers, link.to)
        links.add(Listed { relation: link.relation, years: link.years, other })
      }
    }

    is_whole = pages_read == first.pages
    found.push(Record { kind: first.id.kind, page: first, is_whole, links: links.keys() })
  }

  found
}

fn Record.might_list(self, relation: Relation, years: Years?, other: Record) -> Bool {
  not @is_whole or @links.any(link => {
    link.relation == relation
      and link.years == years
      and (link.other is none or link.other == other.page?.id)
  })
}

// This and `ended` give the year that counts for a link with this relation and these years.
fn Record.began(self, relation: Relation, years: Years?) -> Int? {
  page = try @page
  if page.began is some(began) { return Int(began) }
  if @kind is :person and years is none { return Int(try page.ended) - 110 }
  if (relation is :made and years is not none) or @kind is not :object { return none }
  page.links
    .filter(link => link.relation is :made)
    .filter_map(link => link.years)
    .map(made => Int(made.first))
    .min()
}

fn Record.ended(self, years: Years?) -> Int? {
  page = try @page
  if page.ended is some(ended) { return Int(ended) }
  if @kind is :person and years is none { Int(try page.began) + 110 } else { none }
}

fn Record.existed(self, year: Int, relation: Relation, years: Years?) -> Bool {
  (@began(relation, years) else year) <= year <= (@ended(years) else year)
}

// Returns the years in which some link might join a subject to a target.
fn years_linked(subject: Record, target: Record) -> Set<Int> {
  var linked = Set<Int>()
  for relation in Relation.all {
    if relation.subject != subject.kind or relation.target != target.kind { continue }
    var choices = (subject.links + target.links).map(link => link.years)
    choices.push(Years { first: calendar[0], last: calendar[last_year] })
    for years in Set.of(choices) {
      if not subject.might_list(relation, years, target) { continue }
      if not target.might_list(relation, years, subject) { continue }
      if years is none and target.kind.is_venue { continue }
      if years is none and relation is :made and target.began(relation, years) is some(began) {
        if began < (subject.began(relation, years) else began) { continue }
      }

      for year in calendar {
        if year < (years?.first else year) or year > (years?.last else year) { continue }
        if subject.existed(year, relation, years) and target.existed(year, relation, years) {
          linked.add(year)
        }
      }
    }
  }

  linked
}

// Whether this is the first page of a record that --skip-huge leaves out.
pub fn is_skipped(page: Page, start: Id, goal: Id) -> Bool {
  page.id != start and page.id != goal and (page.links.size + page.skipped_links) * page.pages > 50
}

// Whether there might be a chain of fewer steps than `length`. Both objects have been read.
pub fn might_be_shorter(
  answers: Map<Request, Answer>,
  start: Id,
  goal: Id,
  length: Int,
  skips_huge: Bool = false,
) -> Bool {
  all = records_in(answers).filter(
    record => not (skips_huge and record.page is some(page) and is_skipped(page, start, goal))
  )
  linked = all.map(one => all.map(other => years_linked(one, other)))
  position = all.find_where(record => record.page?.id == start) else panic("it hasn't been read")

  // Where a chain may be, and for a venue, in which year.
  var reached = Set.of([(Int(position), 0)])
  for _ in 1..length {
    for (here, arrived) in reached.keys() {
      for next, record in all {
        for year in linked[here][next].union(linked[next][here]) {
          if all[here].kind.is_venue and year != arrived { continue }
          reached.add((next, if record.kind.is_venue { year } else { 0 }))
        }
      }
    }
  }

  reached.any(place => all[place.0].page?.id == goal)
}
