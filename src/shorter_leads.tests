import ./crowds { city, owners }
import ./routes { Graph }
import ./sketch { fetched, id }

// Returns what's asked for next, to find a chain of fewer than `length` steps.
fn chosen(museum: Str, length: Int, unasked: Str = "", failed: Str = "") -> Text {
  known = fetched(museum, unasked, failed)
  doubts = shortcuts.doubts(known, Graph.of(known), id("objects/a"), id("objects/z"), length)
  to_shorten_a_chain(known, doubts, length, 3)
    .map(each => "{each}".replace("{each.id}", each.id.key))
    .join(" ")
}

test "it works from the end that has fewer leads, nearest first" {
  museum = """
    objects/a: owned people/ada, {owners("a", 1)}
    people/ada: owned objects/cup, owned objects/a
    """
  expect chosen("{museum}\nobjects/z: {owners("z", 3)}", 5) == "a0 cup"
  expect chosen("{museum}\nobjects/z: {owners("z", 1)}", 5) == "z0"
}

test "a lead that's too far off, or at the wrong time, isn't asked for" {
  museum = """
    objects/a: kept_in places/york 1700
    places/york: kept_in objects/a 1700, lived_in people/ada 1700, lived_in people/late 1701
    objects/z: {owners("z", 3)}
    """
  expect chosen(museum, 4) == "ada" and chosen(museum, 3) == ""
}

test "an id that both ends name comes first" {
  museum = """
    objects/a: {owners("a", 1)}, made people/both
    objects/z: {owners("z", 9)}, owned people/old
    people/old -> people/both
    """
  expect chosen(museum, 3) == "both"
}

test "if one end's leads can't be read, the other's are tried" {
  museum = "objects/a: {owners("a", 2)}\nobjects/z: {owners("z", 1)}\npeople/z0"
  expect chosen(museum, 3, failed: "people/z0") == "a0 a1"
  expect chosen("{museum}\npeople/a0\npeople/a1", 3, failed: "people/z0 people/a0") == ""
}

test "a city's pages wait for a few leads at the other end, but not for many" {
  museum = """
    objects/a: kept_in places/york 1700
    {city("york", 40, "1600", first: "kept_in objects/a 1700")}
    places/york
    """
  unasked = "places/york?page=2"
  expect chosen("{museum}\nobjects/z: {owners("z", 50)}", 4, unasked) == "z0 z1 z2"
  expect chosen("{museum}\nobjects/z: {owners("z", 51)}", 4, unasked) == "york?page=2"
}

test "between two cities, the smaller is paged through before its people are read" {
  museum = """
    objects/a: kept_in places/york 1700
    objects/z: kept_in places/leeds 1700
    {city("york", 70, first: "kept_in objects/a 1700")}
    places/york
    {city("leeds", 60, first: "kept_in objects/z 1700")}
    places/leeds
    """
  expect chosen(museum, 5, "places/york?page=2 places/leeds?page=2") == "leeds?page=2"
  expect chosen(museum, 5, "places/york?page=2") == "leeds0 leeds1 leeds2"
}

test "records that claim to be endless can be compared" {
  var known = fetched("objects/a: kept_in places/p 1, kept_in places/q 1\nobjects/z: made people/x")
  for place in [id("places/p"), id("places/q")] {
    endless = records.Page { id: place, name: "P", pages: Int.max_value(), links: [] }
    known.add(Request { id: place }, :page(endless))
  }

  doubts = shortcuts.doubts(known, Graph.of(known), id("objects/a"), id("objects/z"), 4)
  expect to_shorten_a_chain(known, doubts, 4, 3) == Set.of([Request { id: id("people/x") }])
}
