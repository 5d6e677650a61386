import random
import ./crowds { city, crowd, owners }
import ./dossier { Answer, Request }
import ./fake_museum { FakeMuseum }
import ./hidden_chains
import ./routes { Graph }
import ./sketch { answers, id }
import ./small_worlds { World, most_redirects, old_id, things }
import ./tangles
import ./verdicts { Ending }
import ./records

const a_to_z = Question { first: id("objects/a"), second: id("objects/z") }

// Searches from objects/a to objects/z. Returns the findings, and what the servers were asked for.
fn explore(
  museum: Map<Request, Answer>,
  allowance: Size = 200,
  first: Str = "objects/a",
  second: Str = "objects/z",
  hides_redirects: Bool = false,
  wants_shortest: Bool = false,
  skips_huge: Bool = false,
) -> (Findings, List<Text>) {
  var http = FakeMuseum { answers: museum, hides_redirects }
  servers = Servers.at(fake_museum.address, fake_museum.address)
  question = Question { first: id(first), second: id(second), wants_shortest, skips_huge }
  findings = with web.Http = edit http { connect(servers, question, allowance) }

  expect http.asked.size == findings.requests_used and Set.of(http.asked).size == http.asked.size
  (findings, http.asked)
}

fn Findings.ending(self) -> Ending? {
  if @outcome is :connected(_, _, _, ending) { ending } else { none }
}

const colleagues = """
  objects/a: made people/ada-f
  objects/z: made people/bram
  people/ada-f -> people/ada
  people/ada: belonged_to workshops/forge 1700-1710
  people/bram: belonged_to workshops/forge 1710-1720
  workshops/forge
  """

test "the search works outward from both objects" {
  (findings, asked) = explore(answers(colleagues))
  expect findings.outcome is :connected(_, _, steps, _) and steps.size == 4
  expect asked.join(" ")
    == "objects/a objects/z people/ada-f people/bram people/ada workshops/forge"
}

test "too few requests settle nothing, and just enough settle it either way" {
  strangers = colleagues.replace("1710-1720", "1711-1720")
  expect explore(answers(each(colleagues, strangers)), each(0..6)).0.outcome is :out_of_requests
  expect explore(answers(colleagues), 6).0.outcome is :connected(..)
  expect explore(answers(strangers), 6).0.outcome is :unconnected
}

test "a record that can't be read settles nothing" {
  var museum = answers(colleagues)
  broken = each(Answer.missing, Answer.failed(""), Answer.moved(id("people/ada-f")))
  museum[Request { id: id("people/ada") }] = broken
  expect explore(museum).0.outcome is :unreadable
}

test "the search stops at once if an object is missing or can't be read" {
  (findings, asked) = explore(answers("objects/a: made people/ada"))
  expect findings.outcome == :no_such_object(id("objects/z")) and asked.size == 2
  expect explore(answers("objects/a -> objects/a")).0.outcome is :unreadable
}

test "the search ends when a server stops answering partway through an endless record" {
  var http = web.FakeHttp {
    replies: [
      web.reply(200, `{"id": "objects/a", "name": "A", "pages": 1000000000000, "links": []}`),
      web.reply(200, `{"id": "objects/z", "name": "Z", "links": []}`),
      web.reply(429, "", [("retry-after", "3600")]),
    ],
  }

  servers = Servers.at(fake_museum.address, fake_museum.address)
  findings = with web.Http = edit http { connect(servers, a_to_z, 200) }
  expect findings.outcome is :unreadable and findings.requests_used == 3
  expect findings.known.gaps().map(gap => "{gap.request}: {gap.reason}") == [
    "objects/a?page=2: the collection server answered 429",
    "objects/a?page=3: the collection server had stopped answering",
  ]
}

test "a page whose tries are cut short by the allowance isn't called unreadable" {
  var http = web.FakeHttp {
    replies: [
      web.reply(200, `{"id": "objects/a", "name": "A", "links": []}`),
      web.reply(503),
      web.reply(503),
    ],
  }

  servers = Servers.at(fake_museum.address, fake_museum.address)
  allowance = each(2, 3)
  findings = with web.Http = edit http { connect(servers, a_to_z, allowance) }

  expect findings.outcome is :out_of_requests and findings.known.gaps().is_empty()
}

test "two ids for one object need no steps" {
  (findings, _) = explore(answers("objects/a -> objects/z\nobjects/z: made people/ada"))
  expect findings.outcome == :same_object(id("objects/z"))
}

test "someone whose record is also served under an old id appears once" {
  museum = """
    objects/a: made people/ada-f
    objects/z: owned people/ada-finch
    people/ada-f -> people/ada
    people/ada-finch -> people/ada
    people/ada
    """
  (findings, _) = explore(answers(museum), hides_redirects: each(false, true))
  expect findings.outcome is :connected(_, _, steps, _)
    and steps.map(step => "{step.to}") == ["people/ada", "objects/z"]
}

test "a record that's served under an old id is read again, since its own may be old too" {
  var museum = answers("""
    objects/a: made people/ada-f
    objects/z: owned people/ada
    people/ada-finch -> people/ada
    people/ada
    """)
  stale_copy = records.Page { id: id("people/ada-finch"), name: "Ada", links: [] }
  museum[Request { id: id("people/ada-f") }] = :page(stale_copy)
  expect explore(museum).0.outcome is :connected(_, _, steps, _)
    and steps.map(step => "{step.to}") == ["people/ada", "objects/z"]
}

test "a huge place isn't explored while there's another way, but is if there's none" {
  museum = """
    {colleagues.replace("objects/a:", "objects/a: kept_in places/city 1700,")}
    {city("city", 60)}
    places/city: lived_in people/bram 1700
    """
  (findings, asked) = explore(answers(museum))
  expect findings.outcome is :connected(..) and asked.size == 7

  (by_city, _) = explore(answers(museum.replace("1710-1720", "1711-1720")))
  expect by_city.outcome is :connected(_, _, steps, _)
    and "{steps[1].source}" == "places/city?page=2"
}

test "a workshop whose record may date a membership is read before a huge place" {
  museum = """
    objects/a: kept_in places/city 1700, made people/ada
    objects/z: made people/bram
    people/ada: belonged_to workshops/forge
    people/bram: belonged_to workshops/forge
    workshops/forge: belonged_to people/ada 1700-1710, belonged_to people/bram 1710-1720
    {city("city", 60)}
    """
  (findings, asked) = explore(answers(museum), 20)
  expect findings.outcome is :connected(..) and asked.size == 6
}

// ## Against the model

test "with enough requests, a chain is found exactly when the model has one" (seed: u64) {
  var rng = random.new(seed)
  for _ in 0..5 {
    world = World.random(edit rng)
    outcome = explore(
      answers(world.sketch()),
      first: old_id("objects/a", rng.below(most_redirects + 1)),
      second: old_id("objects/z", rng.below(most_redirects + 1)),
      hides_redirects: rng.below(2) == 0,
    ).0.outcome
    if world.discoverable().fewest_steps() is some(fewest) {
      expect outcome is :connected(start, goal, steps, _)
        and steps.size >= fewest
        and start == id("objects/a")
        and goal == id("objects/z")
    } else if world.discoverable().repeats_a_page() {
      expect outcome is :unreadable
    } else {
      expect outcome is :unconnected
    }
  }
}

test "once everything is read, the chain is as short as the model's" (seed: u64) {
  var rng = random.new(seed)
  for _ in 0..10 {
    world = World.random(edit rng)
    known = sketch.fetched(world.sketch())
    steps = Graph.of(known).shortest_chain(known, id("objects/a"), id("objects/z"))
    expect steps?.size == world.fewest_steps()
  }
}

test "few requests or a broken page never turn a connection into none" (seed: u64) {
  var rng = random.new(seed)
  for _ in 0..5 {
    world = World.random(edit rng)
    var museum = answers(world.sketch())
    if rng.below(2) == 0 { museum[museum.keys()[rng.below(museum.size)]] = :failed("") }
    allowance = rng.below(40)
    (findings, asked) = explore(museum, allowance)
    expect asked.size <= allowance
    has_chain = world.discoverable().fewest_steps() is not none
    if findings.outcome is :unconnected { expect not has_chain }
    if findings.outcome is :connected(..) { expect has_chain }
  }
}

test "a first page that's sent in place of another settles no more than a failure" (seed: u64) {
  var rng = random.new(seed)
  for _ in 0..5 {
    whole = random_museum(edit rng)
    var repeating = copy whole, failing = copy whole
    for request in whole.keys() {
      :page(first) = whole[Request { id: request.id }] else continue
      if request.page == 1 or first.links.is_empty() or rng.below(2) == 0 { continue }
      repeating[request] = :page(first)
      failing[request] = :failed("")
    }

    (wants_shortest, skips_huge) = (rng.below(2) == 0, rng.below(2) == 0)
    (findings, asked) = explore(repeating, wants_shortest: wants_shortest, skips_huge: skips_huge)
    (due, due_asked) = explore(failing, wants_shortest: wants_shortest, skips_huge: skips_huge)
    expect findings.outcome == due.outcome and asked == due_asked
  }
}

test "any verdict but running out is the one that more requests would give" (seed: u64) {
  var rng = random.new(seed)
  museum = FakeMuseum {
    answers: answers(World.random(edit rng).sketch()),
    busy_at: Set.of(List.filled_by(rng.below(20), _ => Int(rng.below(30)))),
  }

  due = outcome_with(museum, 1000)
  for _ in 0..5 {
    match outcome_with(museum, rng.below(30)) {
      :out_of_requests => {}
      :connected(..) => expect due is :connected(..)
      outcome => expect outcome == due
    }
  }
}

fn outcome_with(take museum: FakeMuseum, allowance: Size) -> Outcome {
  servers = Servers.at(fake_museum.address, fake_museum.address)
  with web.Http = take museum { connect(servers, a_to_z, allowance).outcome }
}

test "a record that can't be read has just the effect that the model gives it" (seed: u64) {
  var rng = random.new(seed)
  for _ in 0..5 {
    world = World.random(edit rng)
    lost = rng.below(things.size)
    circle = Answer.moved(id(old_id(things[lost], rng.below(most_redirects + 1))))
    answer = [Answer.missing, Answer.failed(""), circle][rng.below(3)]
    var museum = answers(world.sketch())
    museum[Request { id: id(things[lost]) }] = answer

    outcome = explore(museum).0.outcome
    if lost < 2 and answer is :missing {
      expect outcome == :no_such_object(id(things[lost]))
    } else if world.without(lost).discoverable().fewest_steps() is not none {
      expect outcome is :connected(..)
    } else if world.named().has(lost) or world.discoverable().repeats_a_page() {
      expect outcome is :unreadable
    } else {
      expect outcome is :unconnected
    }
  }
}

test "the random museums have chains through huge records, and through redirects in a row" {
  var rng = random.new(1), through_huge = 0, through_redirects = 0
  for _ in 0..100 {
    known = sketch.fetched(World.random(edit rng).sketch())
    steps = Graph.of(known).shortest_chain(known, id("objects/a"), id("objects/z")) else continue
    if steps[1..].any(step => known.page(Request { id: step.from })?.is_huge() == true) {
      through_huge += 1
    }

    if steps.any(step => step.link.to.key.ends_with("-old-old")) { through_redirects += 1 }
  }

  expect through_huge >= 3 and through_redirects >= 3
}

// ## The shortest chain

// The first chain is by Ada and Bram. A shorter one would need Cleo, whom only A names.
const long_way_round = """
  objects/a: made people/ada, owned people/cleo
  objects/z: made people/bram, owned people/dov
  people/ada: made objects/a, belonged_to workshops/forge 1700
  people/bram: made objects/z, belonged_to workshops/forge 1700
  people/cleo: owned objects/a, lived_in places/york 1700
  people/dov: owned objects/z
  workshops/forge
  """

test "a page whose tries are cut short by the allowance could still help" {
  var http = FakeMuseum { answers: answers(long_way_round), busy_at: Set.of([5, 6]) }
  servers = Servers.at(fake_museum.address, fake_museum.address)
  findings = with web.Http = edit http {
    connect(servers, Question { ..a_to_z, wants_shortest: true }, 7)
  }

  expect findings.ending() == :unsettled(:out_of_requests) and findings.known.gaps().is_empty()
}

// Planning again for each of these would run past the test's time limit.
test "the leads on a server that's been given up on are soon got through" {
  museum = long_way_round
    .replace("people/cleo\n", "people/cleo, {owners("p", 5000)}\n")
    .replace("people/dov\n", "people/dov, {owners("q", 5000)}\n")
  var known = sketch.fetched(museum)
  var fetcher = Fetcher.new(Servers.at(fake_museum.address, fake_museum.address), 200)
  (steps, ending) = with web.Http = web.FakeHttp {
    replies: [web.reply(429, "", [("retry-after", "3600")])],
  } {
    shorter_chain.find(edit known, edit fetcher, Scope { start: a_to_z.first, goal: a_to_z.second })
  }

  expect steps.size == 4 and ending == :unsettled(:unreadable) and fetcher.requests_left == 199
}

// Returns how many requests --shortest makes. The first chain takes five, and then A's owners have
// to be read until the one who also owned Z, who is this `far_down` the list. Just before that one,
// it has read this many `links`.
fn search_for_an_owner(far_down: Size, links: Size) -> Size {
  // A has owners to spare, for a round to waste requests on. Z has more, so the search works from
  // A.
  (of_a, of_z) = (2 * far_down, 3 * far_down)
  first_chain = """
    objects/a: made people/ada, {owners("p", of_a)}
    objects/z: made people/bram, {owners("q", of_z)}
    people/ada: made objects/a, belonged_to workshops/forge 1700
    people/bram: made objects/z, belonged_to workshops/forge 1700
    """

  // The Forge makes up the number, with undated links that lead nowhere.
  padding = links - sketch.fetched(first_chain).link_count()
  owner = "people/p{far_down - 1}:"
  museum = """
    {first_chain}
    workshops/forge: {crowd(padding, "belonged_to people/ada")}
    {crowd(of_a, "people/p#:", "\n").replace(owner, "{owner} owned objects/z")}
    """
  (findings, asked) = explore(answers(museum), 10_000, wants_shortest: true)
  expect findings.outcome is :connected(_, _, steps, _) and steps.size == 2
  expect findings.ending() == :settled
  asked.size
}

test "a search of up to 10,000 links plans after each request, and a larger one doesn't" {
  expect search_for_an_owner(far_down: 101, links: 10_000) == 106
  expect search_for_an_owner(far_down: 101, links: 10_001) > 106
}

test "a search of many links makes at most a tenth more requests, wherever it could stop" {
  far_down = each(1, 5, 30, 60, 200)
  needed = far_down + 5
  expect needed <= search_for_an_owner(far_down, links: 10_001) <= needed + needed / 10
}

// Returns the lines for a city that lists an object, then 300 people from before its time, and then
// Cleo. Those people have records too.
fn cleos_city(key: Str, object: Str, cleo: Str) -> Text {
  (first, last) = ("kept_in objects/{object} 1700-1750", "lived_in people/cleo {cleo}")
  """
    {crowd(300, "people/{key}#: lived_in places/{key} 1600-1650", "\n")}
    {city(key, 300, "1600-1650", first, last, page_size: 40)}
    """
}

test "two cities are paged through if the shortest chain may be there" {
  museum = answers("""
    objects/a: made people/ada, kept_in places/york 1700-1750
    people/ada: made objects/a, made objects/jug
    objects/jug: made people/ada, owned people/dov
    people/dov: owned objects/jug, owned objects/cup
    objects/cup: owned people/dov, made people/bram
    people/bram: made objects/cup, made objects/z
    objects/z: made people/bram, kept_in places/leeds 1700-1750
    people/cleo: lived_in places/york 1710-1720, lived_in places/leeds 1730-1740
    {cleos_city("york", "a", "1710-1720")}
    {cleos_city("leeds", "z", "1730-1740")}
    """)
  expect explore(museum).0.outcome is :connected(_, _, steps, _) and steps.size == 6

  (findings, asked) = explore(museum, wants_shortest: true)
  expect findings.outcome is :connected(_, _, steps, _)
    and steps.map(step => "{step.to.key}") == ["york", "cleo", "leeds", "z"]
  expect findings.ending() == :settled
  expect not asked.any(each => each.starts_with("people/york") or each.starts_with("people/leeds"))
}

// Up to three of its pages or ids can't be read.
fn damaged(take museum: Map<Request, Answer>, edit rng: random.Rng) -> Map<Request, Answer> {
  for _ in 0..rng.below(4) {
    museum[museum.keys()[rng.below(museum.size)]] = [Answer.missing, :failed("")][rng.below(2)]
  }

  museum
}

fn random_museum(edit rng: random.Rng) -> Map<Request, Answer> {
  answers(
    if rng.below(4) == 0 { World.random(edit rng).sketch() } else { tangles.sketch(edit rng) }
  )
}

test "asking for the shortest chain only adds to a search that found one" (seed: u64) {
  var rng = random.new(seed)
  for _ in 0..5 {
    museum = damaged(random_museum(edit rng), edit rng)
    allowance = rng.below(60)
    (plain, asked_plainly) = explore(museum, allowance)
    (findings, asked) = explore(museum, allowance, wants_shortest: true)
    expect plain.ending() is none | some(:first_found)
      and asked.first_items(asked_plainly.size) == asked_plainly
    if plain.outcome is :connected(_, _, first_found, _) {
      expect findings.outcome is :connected(_, _, steps, _) and steps.size <= first_found.size
      expect findings.ending() is some(:settled | :unsettled(_)) and asked.size <= allowance
    } else {
      expect findings.outcome == plain.outcome and asked == asked_plainly
    }
  }
}

test "the servers hold nothing shorter than a settled chain, that both ends list" (seed: u64) {
  var rng = random.new(seed)
  for _ in 0..5 {
    whole = random_museum(edit rng)
    museum = damaged(whole, edit rng)
    (findings, _) = explore(museum, hides_redirects: rng.below(2) == 0, wants_shortest: true)
    :connected(start, goal, steps, _) = findings.outcome else continue
    match findings.ending() {
      some(:settled) => expect not hidden_chains.might_be_shorter(whole, start, goal, steps.size)
      else =>
        expect findings.ending() == :unsettled(:unreadable) and not findings.known.gaps().is_empty()
    }
  }
}

test "it goes on just until the model calls the chain settled, or it can't" (seed: u64) {
  var rng = random.new(seed)
  museum = damaged(random_museum(edit rng), edit rng)
  (plain, _) = explore(museum)
  if plain.outcome is not :connected(..) { return }

  (last, _) = explore(museum, wants_shortest: true)
  for allowance in plain.requests_used..=last.requests_used {
    (findings, _) = explore(museum, allowance, wants_shortest: true)
    :connected(start, goal, steps, _) = findings.outcome else panic("the chain was lost")
    is_settled = not hidden_chains.might_be_shorter(findings.known.answers, start, goal, steps.size)
    expect (findings.ending() == :settled) == is_settled
    expect (findings.ending() == :unsettled(:out_of_requests)) == (allowance < last.requests_used)
  }
}

test "the random museums have chains that get shorter, and some that can't be settled" {
  var rng = random.new(1), shortened = 0, unsettled = 0
  for _ in 0..200 {
    museum = damaged(random_museum(edit rng), edit rng)
    :connected(_, _, first_found, _) = explore(museum).0.outcome else continue
    (findings, _) = explore(museum, wants_shortest: true)
    if findings.outcome is :connected(_, _, steps, _) and steps.size < first_found.size {
      shortened += 1
    }

    if findings.ending() == :unsettled(:unreadable) { unsettled += 1 }
  }

  expect shortened >= 3 and unsettled >= 3
}

// ## Leaving out huge records

// A is kept in a huge city, which lists the link `first` on its first page, and Bram on its second.
fn with_a_city(museum: Str, first: Str = "") -> Map<Request, Answer> {
  answers("""
    {museum.replace("objects/a:", "objects/a: kept_in places/city 1700,")}
    {city("city", 26, first: first)}
    places/city: lived_in people/bram 1700
    """)
}

test "a huge record that's left out unread never leads to No connection" {
  strangers = colleagues.replace("1710-1720", "1711-1720")
  var museum = with_a_city(strangers)
  (findings, asked) = explore(museum, skips_huge: true)
  expect findings.outcome is :huge_left_out and findings.known.gaps().is_empty()
  expect asked.size == 7 and asked.has("places/city")
  expect explore(museum, 6, skips_huge: true).0.outcome is :out_of_requests

  museum[Request { id: id("workshops/forge") }] = :failed("")
  expect explore(museum, skips_huge: true).0.outcome is :unreadable
}

test "there's still no connection if leaving out a huge record left nothing unread" {
  museum = """
    objects/a: kept_in places/city 1700
    objects/z
    places/city: {crowd(51, "kept_in objects/a 1700")}
    """
  expect explore(answers(museum), skips_huge: true).0.outcome is :unconnected
}

test "a chain through a huge record's first page is a last resort, and the reason is given" {
  bram = "lived_in people/bram 1700"
  (by_forge, _) = explore(with_a_city(colleagues, first: bram), skips_huge: true)
  expect by_forge.outcome is :connected(_, _, steps, _) and steps.size == 4
  expect by_forge.ending() == :first_found

  var museum = with_a_city(colleagues.replace("1710-1720", "1711-1720"), first: bram)
  obstacle: Obstacle? = each(none, :out_of_requests, :unreadable)
  if obstacle == :unreadable { museum[Request { id: id("workshops/forge") }] = :failed("") }
  allowance = if obstacle == :out_of_requests { 6 } else { 200 }
  (findings, asked) =
    explore(museum, allowance, wants_shortest: each(false, true), skips_huge: true)
  expect findings.outcome is :connected(_, _, steps, _)
    and steps.map(step => "{step.to.key}") == ["city", "bram", "z"]
  expect findings.ending() == :last_resort(obstacle)
  expect asked.size == min(allowance, 7)
}

test "the two objects are never left out, even if they were given by old ids" {
  museum = """
    objects/old -> objects/a
    objects/older -> objects/z
    objects/a: {crowd(51, "owned people/dov")}
    objects/a: made people/ada
    objects/z: {crowd(51, "owned people/eli")}
    objects/z: made people/ada
    people/ada
    """
  (findings, _) = explore(answers(museum), 200, "objects/old", "objects/older", skips_huge: true)
  expect findings.outcome is :connected(_, _, steps, _) and steps.size == 2
}

test "it finds a chain without a huge record just when the model has one" (seed: u64) {
  var rng = random.new(seed)
  for _ in 0..5 {
    world = World.random(edit rng)
    (findings, asked) = explore(
      answers(world.sketch()),
      first: old_id("objects/a", rng.below(most_redirects + 1)),
      second: old_id("objects/z", rng.below(most_redirects + 1)),
      hides_redirects: rng.below(2) == 0,
      skips_huge: true,
    )

    huge = world.huge_things().map(thing => things[thing])
    avoids_huge = findings.outcome is :connected(_, _, steps, _)
      and not steps.any(step => huge.has("{step.to}"))
    expect avoids_huge == (world.without_huge().discoverable().fewest_steps() is not none)
    expect (findings.ending() is some(:last_resort(_)))
      == (findings.outcome is :connected(..) and not avoids_huge)
    if findings.outcome is :unconnected { expect world.discoverable().fewest_steps() is none }

    // It never asks for a huge record's other pages, or for what only those records lead to.
    named = world.without_huge().named()
    for thing, name in things {
      if huge.has(name) {
        expect not asked.any(each => each.starts_with("{name}?"))
        expect not asked.any(each => each.ends_with("/bystander{thing}"))
      }

      if not named.has(thing) { expect not asked.any(each => each.starts_with(name)) }
    }
  }
}

// Repeating its links makes one record in four huge, wherever it is.
fn crowded_museum(edit rng: random.Rng) -> Map<Request, Answer> {
  var museum = damaged(random_museum(edit rng), edit rng)
  for request in museum.keys() {
    :page(page) = museum[request] else continue
    if request.page > 1 or page.links.is_empty() or rng.below(4) > 0 { continue }
    links = page.links + List.filled(50, page.links[0])
    museum[request] = :page(records.Page { ..page, links })
  }

  museum
}

test "with huge records left out, it goes on just until the model has no other doubt" (seed: u64) {
  var rng = random.new(seed)
  museum = crowded_museum(edit rng)
  (plain, asked_plainly) = explore(museum, skips_huge: true)
  (last, asked) = explore(museum, wants_shortest: true, skips_huge: true)
  expect asked.first_items(asked_plainly.size) == asked_plainly
  if plain.ending() is none | some(:last_resort(_)) {
    expect last.outcome == plain.outcome and asked == asked_plainly
    return
  }

  for allowance in plain.requests_used..=last.requests_used {
    (findings, _) = explore(museum, allowance, wants_shortest: true, skips_huge: true)
    :connected(start, goal, steps, _) = findings.outcome else panic("the chain was lost")
    (known, length) = (findings.known, steps.size)
    expect plain.outcome is :connected(_, _, first_found, _) and length <= first_found.size
    for request, answer in known.answers {
      if request.page == 1
          and answer is :page(page)
          and hidden_chains.is_skipped(page, start, goal) {
        expect not steps.any(step => step.to == page.id)
        expect not asked.any(each => each.starts_with("{page.id}?"))
      }
    }

    due: Ending = if hidden_chains.might_be_shorter(known.answers, start, goal, length, true) {
      :unsettled(if allowance < last.requests_used { :out_of_requests } else { :unreadable })
    } else if hidden_chains.might_be_shorter(known.answers, start, goal, length)
        or Graph.of(known).shortest_chain(known, start, goal)?.size != length {
      :settled_without_huge
    } else {
      :settled
    }

    expect findings.ending() == due
    expect (due is :unsettled(:out_of_requests)) == (allowance < last.requests_used)
  }
}

test "the random museums have chains that are only settled without huge records, and others" {
  var rng = random.new(1), seen = List<Ending>()
  for _ in 0..200 {
    museum = crowded_museum(edit rng)
    (findings, _) = explore(museum, wants_shortest: true, skips_huge: true)
    if findings.ending() is some(ending) { seen.push(ending) }
  }

  for due in [
    Ending.settled,
    :settled_without_huge,
    :last_resort(:unreadable),
    :last_resort(none),
  ] {
    expect seen.count(ending => ending == due) >= 3
  }
}

test "a search that comes across no huge record is the same with the option" (seed: u64) {
  var rng = random.new(seed)
  for _ in 0..5 {
    museum = damaged(random_museum(edit rng), edit rng)
    (allowance, wants_shortest) = (rng.below(60), rng.below(2) == 0)
    (plain, asked_plainly) = explore(museum, allowance, wants_shortest: wants_shortest)
    met_one = plain.known.answers.any((request, answer) => {
      request.page == 1
        and answer is :page(page)
        and hidden_chains.is_skipped(page, id("objects/a"), id("objects/z"))
    })

    if met_one { continue }
    (findings, asked) = explore(museum, allowance, wants_shortest: wants_shortest, skips_huge: true)
    expect findings.outcome == plain.outcome and asked == asked_plainly
  }
}
