import random
import ./crowds { city }
import ./dossier { Answer }
import ./explorer { colleagues, explore }
import ./records
import ./sketch { answers, id }
import ./small_worlds { World, most_redirects, old_id }

test "the search works outward from both objects" {
  (findings, asked) = explore(answers(colleagues))
  expect findings.outcome is :connected(_, _, steps, _) and steps.size == 4
  expect asked.join(" ")
    == "objects/a objects/z people/ada-f people/bram people/ada workshops/forge"
}

test "with enough requests, a chain is found exactly when the model has one" (seed: u64) {
  var rng = random.new(seed)
  for _ in 0..5 {
    world = World.random(edit rng)
    outcome = explore(
      answers(world.sketch()),
      first: old_id("objects/a", rng.below(most_redirects + 1)),
      second: old_id("objects/z", rng.below(most_redirects + 1)),
      hides_redirects: rng.below(2) == 0,
    ).0.outcome
    if world.discoverable().fewest_steps() is some(fewest) {
      expect outcome is :connected(start, goal, steps, _)
        and steps.size >= fewest
        and start == id("objects/a")
        and goal == id("objects/z")
    } else if world.discoverable().repeats_a_page() {
      expect outcome is :unreadable
    } else {
      expect outcome is :unconnected
    }
  }
}

// ## Old ids

test "two ids for one object need no steps" {
  (findings, _) = explore(answers("objects/a -> objects/z\nobjects/z: made people/ada"))
  expect findings.outcome == :same_object(id("objects/z"))
}

test "someone whose record is also served under an old id appears once" {
  museum = """
    objects/a: made people/ada-f
    objects/z: owned people/ada-finch
    people/ada-f -> people/ada
    people/ada-finch -> people/ada
    people/ada
    """
  (findings, _) = explore(answers(museum), hides_redirects: each(false, true))
  expect findings.outcome is :connected(_, _, steps, _)
    and steps.map(step => "{step.to}") == ["people/ada", "objects/z"]
}

test "a record that's served under an old id is read again, since its own may be old too" {
  var museum = answers("""
    objects/a: made people/ada-f
    objects/z: owned people/ada
    people/ada-finch -> people/ada
    people/ada
    """)
  stale_copy = records.Page { id: id("people/ada-finch"), name: "Ada", links: [] }
  museum[Request { id: id("people/ada-f") }] = :page(stale_copy)
  expect explore(museum).0.outcome is :connected(_, _, steps, _)
    and steps.map(step => "{step.to}") == ["people/ada", "objects/z"]
}

// ## Huge records wait

test "a huge place isn't explored while there's another way, but is if there's none" {
  museum = """
    {colleagues.replace("objects/a:", "objects/a: kept_in places/city 1700,")}
    {city("city", 60)}
    places/city: lived_in people/bram 1700
    """
  (findings, asked) = explore(answers(museum))
  expect findings.outcome is :connected(..) and asked.size == 7

  (by_city, _) = explore(answers(museum.replace("1710-1720", "1711-1720")))
  expect by_city.outcome is :connected(_, _, steps, _)
    and "{steps[1].source}" == "places/city?page=2"
}

test "a workshop whose record may date a membership is read before a huge place" {
  museum = """
    objects/a: kept_in places/city 1700, made people/ada
    objects/z: made people/bram
    people/ada: belonged_to workshops/forge
    people/bram: belonged_to workshops/forge
    workshops/forge: belonged_to people/ada 1700-1710, belonged_to people/bram 1710-1720
    {city("city", 60)}
    """
  (findings, asked) = explore(answers(museum), 20)
  expect findings.outcome is :connected(..) and asked.size == 6
}

// ## Speed

// Work that grows with the square of the crowd would run past the test's time limit.
test "planning stays quick in a large dossier, whatever its people's records came to" {
  crowd = 30_000
  var known =
    sketch.fetched("objects/a: kept_in places/city 1700\nobjects/z\n{city("city", crowd)}")

  kind = each("read", "missing", "abandoned", "merged", "circle of one", "circle of two", "tail")
  for i in 0..crowd {
    person = id("people/city{i}")
    answer: Answer = match kind {
      "missing" => :missing
      "abandoned" => :abandoned
      "merged" if i % 2 == 1 => :moved(id("people/city{i - 1}"))
      "circle of one" => :moved(person)
      "circle of two" => :moved(id("people/city{i ^ 1}"))
      "tail" => :moved(id("people/city0"))
      else => :page(records.Page { id: person, name: "P", links: [] })
    }

    known.add(Request { id: person }, answer)
  }

  due: Outcome = if kind == "read" or kind == "merged" { :unconnected } else { :unreadable }
  question = Question { first: id("objects/a"), second: id("objects/z") }
  expect next_move(known, question, true) == :stop(due)
}
