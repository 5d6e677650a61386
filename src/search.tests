// A search ends with the verdict that's due, however few its requests and whatever can't be read.
import random
import ./dossier { Answer, Request }
import ./explorer { colleagues, connect_a_to_z, explore }
import ./fake_museum { FakeMuseum }
import ./random_museums { random_museum }
import ./sketch { answers, id }
import ./small_worlds { World, most_redirects, old_id, things }

// ## The allowance

test "too few requests settle nothing, and just enough settle it either way" {
  strangers = colleagues.replace("1710-1720", "1711-1720")
  expect explore(answers(each(colleagues, strangers)), each(0..6)).0.outcome is :out_of_requests
  expect explore(answers(colleagues), 6).0.outcome is :connected(..)
  expect explore(answers(strangers), 6).0.outcome is :unconnected
}

test "a page whose tries are cut short by the allowance isn't called unreadable" {
  var http = web.FakeHttp {
    replies: [
      web.reply(200, `{"id": "objects/a", "name": "A", "links": []}`),
      web.reply(503),
      web.reply(503),
    ],
  }

  allowance = each(2, 3)
  findings = with web.Http = edit http { connect_a_to_z(allowance) }

  expect findings.outcome is :out_of_requests and findings.known.gaps().is_empty()
}

test "few requests or a broken page never turn a connection into none" (seed: u64) {
  var rng = random.new(seed)
  for _ in 0..5 {
    world = World.random(edit rng)
    var museum = answers(world.sketch())
    if rng.below(2) == 0 { museum[museum.keys()[rng.below(museum.size)]] = :failed("") }
    allowance = rng.below(40)
    (findings, asked) = explore(museum, allowance)
    expect asked.size <= allowance
    has_chain = world.discoverable().fewest_steps() is not none
    if findings.outcome is :unconnected { expect not has_chain }
    if findings.outcome is :connected(..) { expect has_chain }
  }
}

fn outcome_with(take museum: FakeMuseum, allowance: Size) -> Outcome {
  with web.Http = take museum { connect_a_to_z(allowance).outcome }
}

test "any verdict but running out is the one that more requests would give" (seed: u64) {
  var rng = random.new(seed)
  museum = FakeMuseum {
    answers: answers(World.random(edit rng).sketch()),
    busy_at: Set.of(List.filled_by(rng.below(20), _ => Int(rng.below(30)))),
  }

  due = outcome_with(museum, 1000)
  for _ in 0..5 {
    match outcome_with(museum, rng.below(30)) {
      :out_of_requests => {}
      :connected(..) => expect due is :connected(..)
      outcome => expect outcome == due
    }
  }
}

// ## Records that can't be read

test "a record that can't be read settles nothing" {
  var museum = answers(colleagues)
  broken = each(Answer.missing, Answer.failed(""), Answer.moved(id("people/ada-f")))
  museum[Request { id: id("people/ada") }] = broken
  expect explore(museum).0.outcome is :unreadable
}

test "the search stops at once if an object is missing or can't be read" {
  (findings, asked) = explore(answers("objects/a: made people/ada"))
  expect findings.outcome == :no_such_object(id("objects/z")) and asked.size == 2
  expect explore(answers("objects/a -> objects/a")).0.outcome is :unreadable
}

test "the search ends when a server stops answering partway through an endless record" {
  var http = web.FakeHttp {
    replies: [
      web.reply(200, `{"id": "objects/a", "name": "A", "pages": 1000000000000, "links": []}`),
      web.reply(200, `{"id": "objects/z", "name": "Z", "links": []}`),
      web.reply(429, "", [("retry-after", "3600")]),
    ],
  }

  findings = with web.Http = edit http { connect_a_to_z(200) }
  expect findings.outcome is :unreadable and findings.requests_used == 3
  expect findings.known.gaps().map(gap => "{gap.request}: {gap.reason}") == [
    "objects/a?page=2: the collection server answered 429",
    "objects/a?page=3: the collection server had stopped answering",
  ]
}

test "a first page that's sent in place of another settles no more than a failure" (seed: u64) {
  var rng = random.new(seed)
  for _ in 0..5 {
    whole = random_museum(edit rng)
    var repeating = copy whole, failing = copy whole
    for request in whole.keys() {
      :page(first) = whole[Request { id: request.id }] else continue
      if request.page == 1 or first.links.is_empty() or rng.below(2) == 0 { continue }
      repeating[request] = :page(first)
      failing[request] = :failed("")
    }

    (wants_shortest, skips_huge) = (rng.below(2) == 0, rng.below(2) == 0)
    (findings, asked) = explore(repeating, wants_shortest: wants_shortest, skips_huge: skips_huge)
    (due, due_asked) = explore(failing, wants_shortest: wants_shortest, skips_huge: skips_huge)
    expect findings.outcome == due.outcome and asked == due_asked
  }
}

test "a record that can't be read has just the effect that the model gives it" (seed: u64) {
  var rng = random.new(seed)
  for _ in 0..5 {
    world = World.random(edit rng)
    lost = rng.below(things.size)
    circle = Answer.moved(id(old_id(things[lost], rng.below(most_redirects + 1))))
    answer = [Answer.missing, Answer.failed(""), circle][rng.below(3)]
    var museum = answers(world.sketch())
    museum[Request { id: id(things[lost]) }] = answer

    outcome = explore(museum).0.outcome
    if lost < 2 and answer is :missing {
      expect outcome == :no_such_object(id(things[lost]))
    } else if world.without(lost).discoverable().fewest_steps() is not none {
      expect outcome is :connected(..)
    } else if world.named().has(lost) or world.discoverable().repeats_a_page() {
      expect outcome is :unreadable
    } else {
      expect outcome is :unconnected
    }
  }
}
