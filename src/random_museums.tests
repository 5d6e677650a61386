// The random museums that searches are tried on, from small_worlds.tests and tangles.tests.
import random
import ./dossier { Answer, Request }
import ./explorer { ending_of, explore }
import ./records
import ./routes { Graph }
import ./sketch { answers, id }
import ./small_worlds { World }
import ./tangles
import ./verdicts { Ending }

pub fn random_museum(edit rng: random.Rng) -> Map<Request, Answer> {
  answers(
    if rng.below(4) == 0 { World.random(edit rng).sketch() } else { tangles.sketch(edit rng) }
  )
}

// Up to three of its pages or ids can't be read.
pub fn damaged(take museum: Map<Request, Answer>, edit rng: random.Rng) -> Map<Request, Answer> {
  for _ in 0..rng.below(4) {
    museum[museum.keys()[rng.below(museum.size)]] = [Answer.missing, :failed("")][rng.below(2)]
  }

  museum
}

// Repeating its links makes one record in four huge, wherever it is.
pub fn crowded_museum(edit rng: random.Rng) -> Map<Request, Answer> {
  var museum = damaged(random_museum(edit rng), edit rng)
  for request in museum.keys() {
    :page(page) = museum[request] else continue
    if request.page > 1 or page.links.is_empty() or rng.below(4) > 0 { continue }
    links = page.links + List.filled(50, page.links[0])
    museum[request] = :page(records.Page { ..page, links })
  }

  museum
}

// ## They have the cases that the tests are for

test "the random museums have chains through huge records, and through redirects in a row" {
  var rng = random.new(1), through_huge = 0, through_redirects = 0
  for _ in 0..100 {
    known = sketch.fetched(World.random(edit rng).sketch())
    steps = Graph.of(known).shortest_chain(known, id("objects/a"), id("objects/z")) else continue
    if steps[1..].any(step => known.page(Request { id: step.from })?.is_huge() == true) {
      through_huge += 1
    }

    if steps.any(step => step.link.to.key.ends_with("-old-old")) { through_redirects += 1 }
  }

  expect through_huge >= 3 and through_redirects >= 3
}

test "the random museums have chains that get shorter, and some that can't be settled" {
  var rng = random.new(1), shortened = 0, unsettled = 0
  for _ in 0..200 {
    museum = damaged(random_museum(edit rng), edit rng)
    :connected(_, _, first_found, _) = explore(museum).0.outcome else continue
    (findings, _) = explore(museum, wants_shortest: true)
    if findings.outcome is :connected(_, _, steps, _) and steps.size < first_found.size {
      shortened += 1
    }

    if ending_of(findings) == :unsettled(:unreadable) { unsettled += 1 }
  }

  expect shortened >= 3 and unsettled >= 3
}

test "the random museums have chains that are only settled without huge records, and others" {
  var rng = random.new(1), seen = List<Ending>()
  for _ in 0..200 {
    museum = crowded_museum(edit rng)
    (findings, _) = explore(museum, wants_shortest: true, skips_huge: true)
    if ending_of(findings) is some(ending) { seen.push(ending) }
  }

  for due in [
    Ending.settled,
    :settled_without_huge,
    :last_resort(:unreadable),
    :last_resort(none),
  ] {
    expect seen.count(ending => ending == due) >= 3
  }
}
