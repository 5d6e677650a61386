// Random little museums, and a slow model of which of their objects are connected. The model is
// written from the rules in README.md and NOTES.md, and calls none of the program's code.
import random

// The objects come first, beginning with the two that are asked about. People and venues follow.
pub const things: List<Text> = [
  "objects/a", "objects/z", "objects/cup", "people/ada", "people/bram", "people/cleo",
  "people/dov", "workshops/forge", "workshops/mill", "places/town",
]

const first_person = 3
const first_venue = 7
const town = 9
pub const most_redirects = 3

// The model numbers its years from 0, and the records have them this far apart, so that a few of
// them span more than a life.
pub const last_year = 6
const years_apart = 55
const longest_life = 110 / years_apart
const unknown_start = -1
const unknown_end = last_year + 1

pub fn on_the_calendar(year: Int) -> Int { 1500 + year * years_apart }

data Span { first: Int, last: Int }

// The record of `lister` has this link, to an id that's this many redirects away from `other`. The
// other may not have it.
data Fact { lister: Size, other: Size, relation: Text, span: Span?, redirects: Int, page: Int }

pub type World { lives: List<Span>, is_huge: List<Bool>, facts: List<Fact> }

fn random_span(edit rng: random.Rng) -> Span {
  first = rng.below(last_year + 1)
  Span { first, last: min(first + rng.below(3), last_year) }
}

pub fn World.random(edit rng: random.Rng) -> World {
  var world = World { lives: [], is_huge: [], facts: [] }
  for _ in things {
    whole = Span { first: 0, last: last_year }
    var life = if rng.below(4) == 0 { random_span(edit rng) } else { whole }
    if rng.below(2) == 0 { life.first = unknown_start }
    if rng.below(3) == 0 { life.last = unknown_end }
    world.lives.push(life)
    world.is_huge.push(rng.below(5) == 0)
  }

  for _ in 0..rng.below(20) {
    object = rng.below(first_person)
    person = first_person + rng.below(first_venue - first_person)
    (relation, a, b) = match rng.below(8) {
      0 => ("made", person, object)
      1 => ("owned", person, object)
      2 => ("kept_in", object, town)
      3 => ("lived_in", person, town)
      else => ("belonged_to", person, first_venue + rng.below(town - first_venue))
    }

    span: Span? = if rng.below(6) == 0 { none } else { random_span(edit rng) }
    for (lister, other) in [(a, b), (b, a)] {
      if rng.below(4) == 0 { continue }
      redirects = if rng.below(3) == 0 { 1 + rng.below(most_redirects) } else { 0 }
      page = world.page_for_next_fact(edit rng, lister, relation)
      fact = Fact { lister, other, relation, span, redirects, page }
      world.facts.push(fact)
      if rng.below(30) == 0 {
        world.facts.push(Fact { ..fact, page: world.pages(lister) + 1 })
      }
    }
  }

  world
}

// A fact has a new page to itself, or goes on the first, as makings mostly do. A first page with
// more than two could make its record huge.
fn World.page_for_next_fact(self, edit rng: random.Rng, lister: Size, relation: Str) -> Int {
  has_room = @facts.count(fact => fact.lister == lister and fact.page == 1) < 2
  if has_room and rng.below(4) < (if relation == "made" { 3 } else { 1 }) {
    1
  } else {
    @pages(lister) + 1
  }
}

fn World.pages(self, thing: Size) -> Int {
  1 + @facts.count(fact => fact.lister == thing and fact.page > 1)
}

// Whether a later page has just the links of its record's first page, which makes it unreadable. A
// later page has one link, and a huge record's first page has its crowd too.
pub fn World.repeats_a_page(self) -> Bool {
  @facts.any(later => {
    first_page = @facts.filter(fact => fact.lister == later.lister and fact.page == 1)
    later.page > 1 and not @is_huge[later.lister] and first_page == [Fact { ..later, page: 1 }]
  })
}

// Returns the id that's this many redirects away from a record.
pub fn old_id(name: Str, redirects: Int) -> Text { name + "-old".repeat(redirects) }

// Returns the records in the form that sketch.tests reads.
pub fn World.sketch(self) -> Text {
  var text = ""
  for i, name in things {
    for hops in 0..most_redirects {
      text.add("{old_id(name, hops + 1)} -> {old_id(name, hops)}\n")
    }

    for page in 1..=@pages(i) {
      var links =
        @facts.filter(fact => fact.lister == i and fact.page == page).map(fact => fact.sketch())
      if @is_huge[i] and page == 1 {
        (bystander, crowd) = @crowd(i)
        text.add("{bystander}\n")
        links.extend(crowd)
      }

      text.add("{name} {@lives[i].sketch()}: {links.join(", ")}\n")
    }
  }

  text
}

fn Fact.sketch(self) -> Text {
  "{@relation} {old_id(things[@other], @redirects)} {@span?.sketch() else ""}"
}

fn Span.sketch(self) -> Text {
  first = if @first == unknown_start { "?" } else { "{on_the_calendar(@first)}" }
  last = if @last == unknown_end { "?" } else { "{on_the_calendar(@last)}" }
  "{first}-{last}"
}

// Returns a bystander, and just enough links to them to make this record huge. They have no other
// link and stay for one year, and so can't be what joins two others.
fn World.crowd(self, thing: Size) -> (Text, List<Text>) {
  (relation, folder) = match things[thing].cut('/').0 {
    "objects" => ("owned", "people")
    "people" => ("owned", "objects")
    "workshops" => ("belonged_to", "people")
    else => ("lived_in", "people")
  }

  bystander = "{folder}/bystander{thing}"
  count = 50 / @pages(thing) + 1 - @facts.count(fact => fact.lister == thing and fact.page == 1)
  year = on_the_calendar(min(@lives[thing].last, last_year))
  (bystander, List.filled(count, "{relation} {bystander} {year}"))
}

// Returns the positions in `things` of the records that either object leads to.
pub fn World.named(self) -> Set<Int> {
  var named = Set.of([0, 1])
  for _ in things {
    for fact in @facts {
      if named.has(fact.lister) { named.add(fact.other) }
    }
  }

  named
}

// Returns the world without the records that neither object leads to.
pub fn World.discoverable(self) -> World {
  named = @named()
  World { ..self, facts: @facts.filter(fact => named.has(fact.lister)) }
}

// Returns what can be known of the world when one record can't be read. Others still name it.
pub fn World.without(self, lost: Size) -> World {
  var world = World { ..self, facts: @facts.filter(fact => fact.lister != lost) }
  world.lives[lost] = Span { first: 1, last: 0 }
  world
}

// Returns the positions of the huge records, apart from the two objects.
pub fn World.huge_things(self) -> List<Size> {
  List.filled_by(things.size, thing => Size(thing)).filter(thing => thing > 1 and @is_huge[thing])
}

// Returns the world in which those records lead nowhere, and can't be in a chain.
pub fn World.without_huge(self) -> World {
  var world = copy self
  for thing in @huge_things() { world = world.without(thing) }
  world
}

fn Span.has(self, year: Int) -> Bool { @first <= year <= @last }

fn World.links(self, a: Size, b: Size, year: Int, needs_date: Bool) -> Bool {
  @facts.any(
    fact => fact.joins(a, b) and not (needs_date and fact.span is none) and @allows(fact, year)
  )
}

fn Fact.joins(self, a: Size, b: Size) -> Bool {
  (@lister == a and @other == b) or (@lister == b and @other == a)
}

fn Fact.is_dated_making(self) -> Bool { @relation == "made" and @span is not none }

fn World.allows(self, fact: Fact, year: Int) -> Bool {
  (a, b) = (min(fact.lister, fact.other), max(fact.lister, fact.other))
  @life_for(fact, a).has(year)
    and @life_for(fact, b).has(year)
    and (fact.is_dated_making() or year >= @began(a))
    and if fact.span is some(span) {
      span.has(year)
    } else {
      fact.relation != "made" or @began(a) == unknown_start or @life_for(fact, b).has(@began(a))
    }
}

// For an undated link, a person with only one date lived for 110 years.
fn World.life_for(self, fact: Fact, thing: Size) -> Span {
  Span { first, last } = @lives[thing]
  if fact.span is not none or thing < first_person or thing >= first_venue { return @lives[thing] }
  match (first == unknown_start, last == unknown_end) {
    (false, true) => Span { first, last: first + longest_life }
    (true, false) => Span { first: last - longest_life, last }
    else => Span { first, last }
  }
}

// For an object with no `began`, it's the first year that a making on its first page gives.
fn World.began(self, thing: Size) -> Int {
  if @lives[thing].first != unknown_start or thing >= first_person { return @lives[thing].first }
  makings =
    @facts.filter(fact => fact.lister == thing and fact.page == 1 and fact.is_dated_making())
  makings.filter_map(fact => fact.span?.first).min() else unknown_start
}

// Returns 1 if these people or objects are linked directly, or 2 if they met somewhere.
fn World.steps_between(self, a: Size, b: Size) -> Int? {
  var steps: Int? = none
  for year in 0..=last_year {
    if @links(a, b, year, false) { return 1 }
    for venue in first_venue..things.size {
      if @links(a, venue, year, true) and @links(b, venue, year, true) { steps = 2 }
    }
  }

  steps
}

// Tries every order of people and objects.
pub fn World.fewest_steps(self, path: [Int] = [0]) -> Int? {
  here = path[path.size - 1]
  if here == 1 { return 0 }
  var totals = List<Int>()
  for next in 0..first_venue {
    if path.has(next) { continue }
    steps = @steps_between(here, next) else continue
    if @fewest_steps(path + [next]) is some(rest) { totals.push(steps + rest) }
  }

  totals.min()
}

// Returns what's known of the world before the `unread` records have been asked for.
pub fn World.before_reading(self, unread: Set<Int>) -> World {
  var world = World { ..self, facts: @facts.filter(fact => not unread.has(fact.lister)) }
  for thing in unread {
    world.lives[thing] = Span { first: unknown_start, last: unknown_end }
  }

  world
}

// Returns the records that a chain from `end` gets to, by way of at most `most_huge` huge ones. It
// stops at one that's `unread`.
fn World.reach(self, end: Size, unread: Set<Int>, most_huge: Int) -> Set<Int> {
  var reached = Set.of([(Int(end), 0, 0)]), size = 0
  while reached.size > size {
    size = reached.size
    for (here, arrived, huge) in reached.keys() {
      if unread.has(here) { continue }
      for year in 0..=last_year {
        if here >= first_venue and year != arrived { continue }
        for next in 0..things.size {
          now_huge = huge + if @is_huge[next] and not unread.has(next) { 1 } else { 0 }
          if now_huge <= most_huge and @links(here, next, year, max(here, next) >= first_venue) {
            reached.add((next, if next >= first_venue { year } else { 0 }, now_huge))
          }
        }
      }
    }
  }

  Set.of(reached.keys().map(state => state.0))
}

// Returns all the `unread` records that a chain from `end` gets to.
pub fn World.leads(self, end: Size, unread: Set<Int>) -> Set<Int> {
  @reach(end, unread, things.size).intersection(unread)
}

// Returns the `unread` records that `end` should try next. Before it goes through another huge
// record, it tries those that it gets to, and then those that could date a link of one that it has.
pub fn World.next_leads(self, end: Size, unread: Set<Int>) -> Set<Int> {
  for most_huge in 0..=things.size {
    reached = @reach(end, unread, most_huge)
    if reached.has_any(unread) { return reached.intersection(unread) }

    undated = @facts.filter(fact => {
      fact.span is none
        and max(fact.lister, fact.other) >= first_venue
        and reached.has(fact.lister)
        and @began(fact.lister) <= @lives[fact.lister].last
    })

    named = Set.of(undated.map(fact => Int(fact.other))).intersection(unread)
    if not named.is_empty() { return named }
  }

  Set()
}

// ## Reading the sentences back

// A record's name is its key.
fn thing_named(name: Str) -> Size {
  things.find_where(each => each.cut('/').1 == name) else panic("nothing has that name")
}

fn years_in(words: [Str]) -> List<Int> {
  (first, last) = match words {
    ["in", year] => (year, year)
    ["from", a, "to", b] | ["between", a, "and", b] => (a, b)
    else => panic("those aren't years")
  }

  (low, high) = (first.to_int() else panic("not a year"), last.to_int() else panic("not a year"))
  (from, to) = (from_the_calendar(low), from_the_calendar(high))
  List.filled_by(to - from + 1, i => from + i)
}

fn from_the_calendar(year: Int) -> Int {
  List.filled_by(last_year + 1, each => on_the_calendar(each)).find(year)
    else panic("no record gives that year")
}

// Whether a sentence such as "cup was made by ada in 1555" says what the page that it cites does.
pub fn World.states(self, sentence: Str, cited: Str) -> Bool {
  words = sentence.words().list()
  (subject, relation, target, dates) = match words {
    [a, "was", "kept", "in", b, ..] => (a, "kept_in", b, words[5..])
    [b, "was", verb, "by", a, ..] => (a, verb, b, words[5..])
    [a, "belonged", "to", b, ..] => (a, "belonged_to", b, words[4..])
    [a, "lived", "in", b, ..] => (a, "lived_in", b, words[4..])
    [a, verb, b, ..] => (a, verb, b, words[3..])
    else => return false
  }

  (record, page) = cited.cut_text("?page=")
  (a, b) = (thing_named(subject), thing_named(target))
  listed = @facts.filter(each => things[each.lister] == record and "{each.page}" == (page else "1"))
  things[a].starts_with(if relation == "kept_in" { "objects/" } else { "people/" })
    and listed.any(fact => {
      years = List.filled_by(last_year + 1, year => Int(year)).filter(year => @allows(fact, year))
      fact.relation == relation
        and fact.joins(a, b)
        and not years.is_empty()
        and if fact.span is none {
          dates.is_empty()
        } else {
          not dates.is_empty() and years_in(dates) == years
        }
    })
}

// Whether "So ada and bram were both there in 1555" is true of this venue, in each year it gives.
pub fn World.brought_together(self, sentence: Str, venue: Str) -> Bool {
  words = sentence.words().list()
  ["So", a, "and", b, "were", "both", "there", ..] = words else return false
  a != b and years_in(words[7..]).all(year => {
    [a, b].all(name => @links(thing_named(name), thing_named(venue), year, true))
  })
}
