test "an id can't name another path" {
  text = each("", "people", "people/", "people/.", "people/a/b", "people/a?b", "people/%61", "x/a")
  expect parse_id(text) is none
}

type FewYears = Years where -3 <= it.first and it.last <= 3

test "an overlap is the years that are in both" (a: FewYears, b: FewYears) {
  for year in -4..=4 {
    is_shared = a.overlap(b) is some(both) and both.first <= year <= both.last
    expect is_shared == (a.first <= year <= a.last and b.first <= year <= b.last)
  }
}
