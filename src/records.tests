const ada = `
  {"id": "people/ada", "name": "Ada", "began": 1690, "ended": 1750, "pages": 2, "links": [
    {"relation": "made", "to": "objects/1921.4-a", "years": {"first": 1720, "last": 1721}},
    {"relation": "lived_in", "to": "places/harwick"}
  ]}
  `

test "a page is read" {
  page = parse_page(ada)
  expect "{page.id}" == "people/ada" and page.name == "Ada" and page.pages == 2
  expect page.lifetime() == Years { first: 1690, last: 1750 }
  expect page.links == [
    Link {
      relation: :made,
      to: Id { kind: :object, key: "1921.4-a" },
      years: Years { first: 1720, last: 1721 },
    },
    Link { relation: :lived_in, to: Id { kind: :place, key: "harwick" }, years: none },
  ]
}

test "a record with no dates may have existed at any time" {
  page = parse_page(`{"id": "places/harwick", "name": "Harwick", "links": []}`)
  expect page.lifetime() == all_time and page.pages == 1
}

test "a page that makes no sense is refused" {
  (good, bad) = each(
    ("1750", "1650"),
    ("1721", "1719"),
    ("1721", "99999999999"),
    (`"pages": 2`, `"pages": 0`),
    (`"Ada"`, `" "`),
    (`"links"`, `"ties"`),
    ("lived_in", "visited"),
    ("places/harwick", "people/harwick"),
    ("places/harwick", "places/.."),
  )
  expect parse_page(ada.replace(good, bad)) fails BadPage { .. }
}

test "an id can't name another path" {
  text = each("", "people", "people/", "people/.", "people/a/b", "people/a?b", "people/%61", "x/a")
  expect parse_id(text) is none
}

type FewYears = Years where -3 <= it.first and it.last <= 3

test "an overlap is the years that are in both" (a: FewYears, b: FewYears) {
  for year in -4..=4 {
    is_shared = a.overlap(b) is some(both) and both.first <= year <= both.last
    expect is_shared == (a.first <= year <= a.last and b.first <= year <= b.last)
  }
}
