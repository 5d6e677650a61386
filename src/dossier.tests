import ./sketch { fetched, id }

fn listed(requests: [Request]) -> Text { requests.map(request => "{request}").join(" ") }

fn Dossier.is_complete(self) -> Bool { @loose_ends(1).is_empty() and @gaps().is_empty() }

test "redirects are followed to their end" {
  known = fetched("people/a -> people/b\npeople/b -> people/c\npeople/c\npeople/d -> people/e")
  expect known.resolve(id(each("people/a", "people/b", "people/c"))) == id("people/c")
  expect known.resolve(id("people/d")) == id("people/e")
  expect listed(known.loose_ends(9)) == "people/e" and not known.is_complete()
}

test "redirects that go round in a circle are a gap" {
  known = fetched("people/a -> people/b\npeople/b -> people/a")
  expect known.resolve(id("people/a")) is none
  expect known.gaps().size == 2 and known.loose_ends(9).is_empty() and not known.is_complete()
}

test "many records that redirect to themselves are soon found to be gaps" {
  var known = Dossier.new()
  for i in 0..50_000 {
    known.add(Request { id: id("people/p{i}") }, :moved(id("people/p{i}")))
  }

  expect known.gaps().size == 50_000
}

test "a dossier is complete once every link has been followed" {
  jug = "objects/jug: made people/ada, owned people/ada, kept_in places/harwick"
  expect listed(fetched(jug).loose_ends(9)) == "people/ada places/harwick"
  expect listed(fetched(jug).loose_ends(1)) == "people/ada"
  expect not fetched("{jug}\npeople/ada").is_complete()
  expect fetched("{jug}\npeople/ada\nplaces/harwick").is_complete()
}

test "a record that can't be read is a gap" {
  var known = fetched("objects/jug: made people/ada")
  known.add(Request { id: id("people/ada") }, each(Answer.missing, Answer.failed("too slow")))
  expect known.gaps().map(gap => "{gap.request}") == ["people/ada"]
  expect known.loose_ends(9).is_empty() and not known.is_complete()
}

test "every page is wanted, even if the record grows or claims to be endless" {
  city = id("places/city")
  var known = Dossier.new()
  known.add(Request { id: city }, :page(Page { id: city, name: "City", pages: 2, links: [] }))
  expect listed(known.loose_ends(9)) == "places/city?page=2" and not known.is_complete()

  endless = Page { id: city, name: "City", pages: Int.max_value(), links: [] }
  known.add(Request { id: city, page: 2 }, :page(endless))
  expect listed(known.loose_ends(2)) == "places/city?page=3 places/city?page=4"
}

test "a later page is a repeat if it has just the first one's links, in the same order" {
  (ada, bram) = ("owned people/ada 1700", "made people/bram")
  (second, third, due) = each(
    ("{ada}, {bram}", "", "objects/jug?page=2"),
    (ada, "{ada}, {bram}", "objects/jug?page=3"),
    ("{bram}, {ada}", "{bram}, {ada}", ""),
    ("{ada}, {bram}, {bram}", "{ada}-1701, {bram}", ""),
  )
  known = fetched("objects/jug: {ada}, {bram}\nobjects/jug: {second}\nobjects/jug: {third}")
  expect listed(known.gaps().map(gap => gap.request)) == due
}

test "a page with no links is never a repeat" {
  expect fetched("objects/jug\nobjects/jug").is_complete()
}

test "a record is huge by its first page, and the two objects never count" {
  many = "owned people/ada, ".repeat(26)
  known = fetched("""
    objects/a: {many}{many}
    objects/z: {many}{many}
    objects/two-pages: {many}
    objects/two-pages
    objects/one-page: {many}
    objects/long-tail
    objects/long-tail: {many}{many}
    """)
  expect known.huge_records_except(id("objects/a"), id("objects/z"))
    == Set.of([id("objects/two-pages")])
}

test "a record that's left out has no loose ends" {
  museum = """
    places/york: lived_in people/ada, lived_in people/bram
    places/york
    objects/jug: made people/bram
    """
  known = fetched(museum, unasked: "places/york?page=2")
  expect listed(known.loose_ends(9)) == "places/york?page=2 people/ada people/bram"
  expect listed(known.loose_ends(9, Set.of([id("places/york")]))) == "people/bram"
}
