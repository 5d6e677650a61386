import random
import ./crowds
import ./dossier { Request }
import ./hidden_chains
import ./sketch { fetched, id }
import ./small_worlds { World }
import ./tangles

// Returns the fewest steps that a chain from objects/a to objects/z might turn out to have.
fn fewest_possible(museum: Str, unasked: Str = "", failed: Str = "") -> Int? {
  known = fetched(museum, unasked, failed)
  graph = Graph.of(known)
  for steps in 0..10 {
    found = doubts(known, graph, id("objects/a"), id("objects/z"), steps + 1)
    if not found.from_start.is_empty() { return steps }
  }

  none
}

fn ends(first: Str, second: Str) -> Text { "objects/a: {first}\nobjects/z: {second}" }

test "two unread ids of one kind might be one record" {
  expect fewest_possible(ends("made people/ada 1700", "owned people/bram 1900")) == 2
  expect fewest_possible(ends("kept_in places/york 1700", "kept_in places/leeds 1700-1710")) == 2
}

test "a link to an unread place keeps its years" {
  expect fewest_possible(ends("kept_in places/york 1700", "kept_in places/york 1701")) == 4
  expect fewest_possible(ends("kept_in places/york 1700", "made people/bram 1900")) == 3
  expect fewest_possible(ends("kept_in places/york", "made people/bram")) is none
}

test "two records might list each other under old ids, but only with the same years" {
  museum = """
    objects/a: made people/ada
    people/ada: made objects/a, owned objects/old 1700-1710
    objects/z: owned people/old 1700-1710
    """
  expect fewest_possible(museum) == 2
  expect fewest_possible(museum.replace("people/old 1700", "people/old 1701")) == 4
  expect fewest_possible(museum.replace("z: owned", "z: made")) == 4
}

test "a page that's unread or unreadable might list anything" {
  museum = """
    objects/a: kept_in places/york 1700
    places/york: kept_in objects/a 1700
    places/york
    objects/z: made people/bram
    """
  expect fewest_possible(museum) is none
  expect fewest_possible(museum, unasked: "places/york?page=2") == 3
  expect fewest_possible(museum, failed: "places/york?page=2") == 3
}

test "a link that one end is known to leave out leads nowhere" {
  museum = "{ends("made people/ada", "made people/bram")}\npeople/ada: owned objects/cup"
  expect fewest_possible(museum) is none
  expect fewest_possible("{museum}, made objects/a") == 4
}

// Returns a dossier that has both objects, and most of the other answers. A few have failed.
fn partly_read(museum: Str, edit rng: random.Rng) -> Dossier {
  var known = Dossier.new()
  rarity = 3 + rng.below(12)
  for request, answer in sketch.answers(museum) {
    if request.page > 1 and known.page(Request { id: request.id }) is none { continue }
    is_an_end = "{request}" == "objects/a" or "{request}" == "objects/z"
    if is_an_end or rng.below(rarity) > 0 {
      known.add(request, answer)
    } else if rng.below(3) == 0 {
      known.add(request, :failed(""))
    }
  }

  known
}

test "there are doubts just when the model might hold a shorter chain" (seed: u64) {
  var rng = random.new(seed)
  (start, goal) = (id("objects/a"), id("objects/z"))
  for museum in [World.random(edit rng).sketch(), tangles.sketch(edit rng)] {
    known = partly_read(museum, edit rng)
    graph = Graph.of(known)
    for length in 2..=(graph.shortest_chain(known, start, goal)?.size else 7) {
      found = doubts(known, graph, start, goal, length)
      due = hidden_chains.might_be_shorter(known.answers, start, goal, length)
      expect found.from_start.is_empty() != due and found.from_goal.is_empty() != due
    }
  }
}

// Trying each of one side's exits with each of the other's would run past the test's time limit.
test "doubts are soon ruled out among thousands of links that could only be the same link" {
  crowd = 30_000
  years = each("1700", "", "1700-1701")
  of_a = List.filled_by(crowd, i => "owned people/p{i} {i + 1}-{i + 2}").join(", ")
  of_bram = crowds.crowd(crowd, "owned objects/o# {years}")
  known = fetched("""
    objects/a: {of_a}
    objects/z: made people/bram
    people/bram: made objects/z, {of_bram}
    """)
  found = doubts(known, Graph.of(known), id("objects/a"), id("objects/z"), 3)
  expect found.from_start.size == if years == "1700-1701" { 1 } else { 0 }
}
