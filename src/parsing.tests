import random
import ./dates { Lifetime }
import ./records { Kind }

const ada = `
  {"id": "people/ada", "name": "Ada", "began": 1690, "ended": 1750, "pages": 2, "links": [
    {"relation": "made", "to": "objects/1921.4-a", "years": {"first": 1720, "last": 1721}},
    {"relation": "lived_in", "to": "places/harwick"}
  ]}
  `

test "a page is read" {
  page = parse_page(ada)
  expect "{page.id}" == "people/ada" and page.name == "Ada" and page.pages == 2
  expect Lifetime.from_page(page).stated == Years { first: 1690, last: 1750 }
  expect page.links == [
    Link {
      relation: :made,
      to: Id { kind: :object, key: "1921.4-a" },
      years: Years { first: 1720, last: 1721 },
    },
    Link { relation: :lived_in, to: Id { kind: :place, key: "harwick" }, years: none },
  ]
}

test "a record with no dates may have existed at any time" {
  page = parse_page(`{"id": "places/harwick", "name": "Harwick", "links": []}`)
  expect Lifetime.from_page(page).stated == all_time and page.pages == 1
}

test "a page that makes no sense is refused" {
  (good, bad) = each(
    ("1750", "1650"),
    ("1721", "1719"),
    ("1721", "99999999999"),
    (`"pages": 2`, `"pages": 0`),
    (`"Ada"`, `" "`),
    (`"links"`, `"ties"`),
    (`"lived_in"`, "null"),
    ("places/harwick", "people/harwick"),
    ("places/harwick", "places/.."),
  )
  expect parse_page(ada.replace(good, bad)) fails BadPage { .. }
}

// ## Pages that are drawn at random

fn one_of(edit rng: random.Rng, choices: [Str]) -> Text { choices[rng.below(choices.size)] }

// Writes a JSON object with these members, in any order. An empty one is left out.
fn object_of(edit rng: random.Rng, members: [Text]) -> Text {
  var present = members.filter(member => not member.is_empty())
  rng.shuffle(edit present)
  "\{{present.join(", ")}}"
}

// A value that's missing is either left out or null.
fn member(edit rng: random.Rng, name: Str, value: Text?) -> Text {
  if value is none and rng.below(2) == 0 { "" } else { "\"{name}\": {value else "null"}" }
}

// A year that's missing may also be 0.
fn year_member(edit rng: random.Rng, name: Str, year: Year?) -> Text {
  if year is none and rng.below(3) == 0 { return "\"{name}\": 0" }
  member(edit rng, name, year.map(each => "{each}"))
}

// Writes a link's years in any of the ways that mean the same.
fn years_member(edit rng: random.Rng, years: Years?) -> Text {
  if years is none and rng.below(2) == 0 { return member(edit rng, "years", none) }
  var first = years?.first, last = years?.last
  if first == last and rng.below(3) > 0 {
    if rng.below(2) == 0 { first = none } else { last = none }
  }

  ends = [year_member(edit rng, "first", first), year_member(edit rng, "last", last)]
  "\"years\": {object_of(edit rng, ends)}"
}

fn any_value(edit rng: random.Rng) -> Text {
  one_of(edit rng, [
    "null",
    "7",
    "1e999",
    `"spring"`,
    `"objects/jug"`,
    `"fairs/Paris 1798"`,
    `"\ud800"`,
    `{"first": 2, "last": 1}`,
    `{"relation": "made", "a": 1, "a": 2}`,
    "[".repeat(500) + "]".repeat(500),
  ])
}

fn unknown_entry(edit rng: random.Rng) -> Text {
  relation = one_of(edit rng, ["taught", "", "Made", "made ", "owned_by", "other", "unknown", "é"])
  var members: List<Text> = ["\"relation\": \"{relation}\""]
  for _ in 0..rng.below(4) {
    members.push("\"{one_of(edit rng, ["to", "years", "note"])}\": {any_value(edit rng)}")
  }

  object_of(edit rng, members)
}

// Returns a link of any relation that a record of this kind can list, and its JSON's members.
fn known_entry(edit rng: random.Rng, kind: Kind) -> (Link, [Text; 3]) {
  relations = Relation.all.filter(each => each.subject == kind or each.target == kind)
  relation = relations[rng.below(relations.size)]
  other = if relation.subject == kind { relation.target } else { relation.subject }
  ends = List.filled_by(2, _ => Year([-2, -1, 1, 9][rng.below(4)])).sorted()
  years: Years? = if rng.below(2) == 0 { Years { first: ends[0], last: ends[1] } } else { none }
  link = Link { relation, to: Id { kind: other, key: "k{rng.below(9)}" }, years }
  dates = years_member(edit rng, years)
  (link, ["\"relation\": \"{relation.name}\"", "\"to\": \"{link.to}\"", dates])
}

fn faulty_years(edit rng: random.Rng) -> Text {
  one_of(edit rng, [
    "0",
    "[]",
    `"spring"`,
    `{"first": 2, "last": 1}`,
    `{"first": "1", "last": null}`,
    `{"first": 0, "last": 1.5}`,
    `{"last": 99999999999}`,
    `{"first": null, "first": 1}`,
  ])
}

// Returns a link that might have been of a known relation, but can't be read.
fn faulty_entry(edit rng: random.Rng, kind: Kind) -> Text {
  [relation, to, years] = known_entry(edit rng, kind).1
  members: List<Text> = match rng.below(7) {
    0 => [member(edit rng, "relation", none), to, years]
    1 => ["\"relation\": {one_of(edit rng, ["7", "true", `["made"]`, `{"made": 1}`])}", to, years]
    2 => [relation, `"relation": "taught"`, to, years]
    3 => [relation, member(edit rng, "to", none), years]
    4 => [relation, "\"to\": \"{one_of(edit rng, [kind.folder, "fairs"])}/k\"", years]
    5 => [relation, to, "\"years\": {faulty_years(edit rng)}"]
    else => return one_of(edit rng, ["null", `"taught"`, "[]"])
  }

  object_of(edit rng, members)
}

test "a page gives all its links of known relations, and is refused only for a flaw" (seed: u64) {
  var rng = random.new(seed), links = List<Link>(), entries = List<Text>()
  kind = Kind.all[rng.below(Kind.all.size)]
  for _ in 0..rng.below(40) {
    if rng.below(3) == 0 {
      entries.push(unknown_entry(edit rng))
    } else {
      (link, members) = known_entry(edit rng, kind)
      links.push(link)
      entries.push(object_of(edit rng, members))
    }
  }

  has_flaw = rng.below(3) == 0
  if has_flaw {
    entries.insert(rng.below(entries.size + 1), faulty_entry(edit rng, kind))
  }

  var members: List<Text> = [
    "\"id\": \"{kind.folder}/k\"",
    `"name": "K"`,
    "\"links\": [{entries.join(", ")}]",
  ]
  var given = Map<Text, Year>()
  (began, ended) = [(-20, -5), (-5, 20), (5, 20)][rng.below(3)]
  for (name, year) in [("began", began), ("ended", ended)] {
    if rng.below(2) == 0 { given[name] = Year(year) }
    members.push(year_member(edit rng, name, given.get(name)))
  }

  pages: Int? = if rng.below(2) == 0 { 3 } else { none }
  members.push(member(edit rng, "pages", pages.map(each => "{each}")))

  body = object_of(edit rng, members)
  if has_flaw {
    expect parse_page(body) fails BadPage { .. }
    return
  }

  page = parse_page(body)
  expect page.links == links and page.pages == (pages else 1)
  expect page.skipped_links == entries.size - links.size
  expect Lifetime.from_page(page).stated.first == (given.get("began") else i32.min_value())
  expect Lifetime.from_page(page).stated.last == (given.get("ended") else i32.max_value())
  expect page.is_huge() == (entries.size * page.pages > 50)
}
