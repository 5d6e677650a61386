import random
import ./crowds { city }
import ./sketch { fetched, id }
import ./small_worlds { World, things }

fn chosen(museum: Str, count: Size = 3) -> Text {
  known = fetched(museum)
  requests = to_find_a_chain(known, Graph.of(known), id("objects/a"), id("objects/z"), count)
  requests.map(request => "{request.id.key}").join(" ")
}

test "the two ends take turns" {
  museum = """
    objects/a: owned people/a1, owned people/a2, owned people/a3
    objects/z: owned people/z1
    """
  expect chosen(museum) == "a1 z1 a2" and chosen(museum, 1) == "a1"
}

test "a record that both ends lead to comes first" {
  museum = """
    objects/a: owned people/a1, owned people/both
    objects/z: owned people/z1, owned people/old
    people/old -> people/both
    """
  expect chosen(museum) == "both"
}

test "a huge record waits until its end has no other leads, however far off those are" {
  museum = """
    objects/z
    objects/a: kept_in places/big 1700, made people/ada
    people/ada: owned objects/cup
    objects/cup: owned people/bram
    """
  expect chosen("{museum}\n{city("big", 50)}") == "big0 big1 big2"
  expect chosen("{museum}\n{city("big", 51)}") == "bram"
  expect chosen("{museum}\n{city("big", 51)}\npeople/bram") == "big0 big1 big2"
}

test "a record's size includes the pages that haven't been read" {
  museum = "objects/z\nobjects/a: kept_in places/big 1700, made people/ada"
  var known = fetched(museum)
  first_page = Request { id: id("places/big") }
  known.add(first_page, sketch.answers("{city("big", 26)}\nplaces/big")[first_page])
  expect to_find_a_chain(known, Graph.of(known), id("objects/a"), id("objects/z"), 9)
    == Set.of([Request { id: id("people/ada") }])
}

test "an undated link is followed after the dated ones, and before a huge record" {
  museum = """
    objects/z
    objects/a: kept_in places/big 1700, kept_in places/town, made people/ada
    {city("big", 51)}
    """
  expect chosen(museum) == "ada"
  expect chosen("{museum}\npeople/ada") == "town"

  // If that turns out to be huge too, its other pages wait.
  var known = fetched("{museum}\npeople/ada")
  first_page = Request { id: id("places/town") }
  known.add(first_page, sketch.answers("{city("town", 26)}\nplaces/town")[first_page])
  expect to_find_a_chain(known, Graph.of(known), id("objects/a"), id("objects/z"), 1)
    == Set.of([Request { id: id("people/big0") }])
}

test "an undated link is left till last if its object ended before its first making" {
  museum =
    "objects/z: owned people/bram\nobjects/a ?-1800: made people/ada 1800, kept_in places/town"
  expect chosen("{museum}\npeople/ada") == "town bram"
  expect chosen("{museum.replace("?-1800", "?-1799")}\npeople/ada") == "bram"
}

test "nothing is asked for by way of a record that's left out, even as a last resort" {
  museum = """
    objects/z
    objects/a: kept_in places/big {each("1700", "1800", "")}, made people/big7
    {city("big", 51)}
    places/big
    people/big7
    """
  for (unasked, due) in [("people/big7", "people/big7"), ("", "")] {
    known = fetched(museum, "places/big?page=2 {unasked}")
    graph = Graph.of(known, left_out: Set.of([id("places/big")]))
    requests = to_find_a_chain(known, graph, id("objects/a"), id("objects/z"), 9)
    expect requests.map(request => "{request}").join(" ") == due
  }
}

test "someone who was there at another time is left till last" {
  museum = """
    objects/z
    objects/a: kept_in places/town 1700
    places/town: lived_in people/late 1800, lived_in people/ada 1700
    """
  expect chosen(museum) == "ada"
  expect chosen("{museum}\npeople/ada") == "late"
  expect chosen("{museum}\npeople/ada\npeople/late") == ""
}

test "the leads are the model's, and those past a huge record wait for the rest" (seed: u64) {
  var rng = random.new(seed)
  for _ in 0..10 {
    whole = World.random(edit rng)
    var unread = Set<Int>()
    for thing in 2..things.size {
      if rng.below(3) == 0 { unread.add(thing) }
    }

    var known = Dossier.new()
    for request, answer in sketch.answers(whole.sketch()) {
      if not unread.any(thing => things[thing] == "{request.id}") { known.add(request, answer) }
    }

    requests = to_find_a_chain(known, Graph.of(known), id("objects/a"), id("objects/z"), 99)
    asked = Set.of(requests.map(request => Int(things.find("{request}") else -1)))

    world = whole.before_reading(unread)
    shared = world.leads(0, unread).intersection(world.leads(1, unread))
    next = world.next_leads(0, unread).union(world.next_leads(1, unread))
    if not shared.is_empty() {
      expect asked == shared
    } else if not next.is_empty() {
      expect asked == next
    }
  }
}
