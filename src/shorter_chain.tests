import random
import ./crowds { city, crowd, owners }
import ./explorer { connect_a_to_z, ending_of, explore }
import ./fake_museum { FakeMuseum }
import ./hidden_chains
import ./random_museums { damaged, random_museum }
import ./sketch { answers, id }

// The first chain is by Ada and Bram. A shorter one would need Cleo, whom only A names.
const long_way_round = """
  objects/a: made people/ada, owned people/cleo
  objects/z: made people/bram, owned people/dov
  people/ada: made objects/a, belonged_to workshops/forge 1700
  people/bram: made objects/z, belonged_to workshops/forge 1700
  people/cleo: owned objects/a, lived_in places/york 1700
  people/dov: owned objects/z
  workshops/forge
  """

test "a page whose tries are cut short by the allowance could still help" {
  var http = FakeMuseum { answers: answers(long_way_round), busy_at: Set.of([5, 6]) }
  findings = with web.Http = edit http { connect_a_to_z(7, wants_shortest: true) }

  expect ending_of(findings) == :unsettled(:out_of_requests) and findings.known.gaps().is_empty()
}

// Planning again for each of these would run past the test's time limit.
test "the leads on a server that's been given up on are soon got through" {
  museum = long_way_round
    .replace("people/cleo\n", "people/cleo, {owners("p", 5000)}\n")
    .replace("people/dov\n", "people/dov, {owners("q", 5000)}\n")
  var known = sketch.fetched(museum)
  var fetcher = Fetcher.new(fake_museum.both_servers(), 200)
  (steps, ending) = with web.Http = web.FakeHttp {
    replies: [web.reply(429, "", [("retry-after", "3600")])],
  } {
    find(edit known, edit fetcher, Scope(id("objects/a"), id("objects/z"), skips_huge: false))
  }

  expect steps.size == 4 and ending == :unsettled(:unreadable) and fetcher.requests_left == 199
}

// Returns the lines for a city that lists an object, then 300 people from before its time, and then
// Cleo. Those people have records too.
fn cleos_city(key: Str, object: Str, cleo: Str) -> Text {
  (first, last) = ("kept_in objects/{object} 1700-1750", "lived_in people/cleo {cleo}")
  """
    {crowd(300, "people/{key}#: lived_in places/{key} 1600-1650", "\n")}
    {city(key, 300, "1600-1650", first, last, page_size: 40)}
    """
}

test "two cities are paged through if the shortest chain may be there" {
  museum = answers("""
    objects/a: made people/ada, kept_in places/york 1700-1750
    people/ada: made objects/a, made objects/jug
    objects/jug: made people/ada, owned people/dov
    people/dov: owned objects/jug, owned objects/cup
    objects/cup: owned people/dov, made people/bram
    people/bram: made objects/cup, made objects/z
    objects/z: made people/bram, kept_in places/leeds 1700-1750
    people/cleo: lived_in places/york 1710-1720, lived_in places/leeds 1730-1740
    {cleos_city("york", "a", "1710-1720")}
    {cleos_city("leeds", "z", "1730-1740")}
    """)
  expect explore(museum).0.outcome is :connected(_, _, steps, _) and steps.size == 6

  (findings, asked) = explore(museum, wants_shortest: true)
  expect findings.outcome is :connected(_, _, steps, _)
    and steps.map(step => "{step.to.key}") == ["york", "cleo", "leeds", "z"]
  expect ending_of(findings) == :settled
  expect not asked.any(each => each.starts_with("people/york") or each.starts_with("people/leeds"))
}

// ## On random museums

test "asking for the shortest chain only adds to a search that found one" (seed: u64) {
  var rng = random.new(seed)
  for _ in 0..5 {
    museum = damaged(random_museum(edit rng), edit rng)
    allowance = rng.below(60)
    (plain, asked_plainly) = explore(museum, allowance)
    (findings, asked) = explore(museum, allowance, wants_shortest: true)
    expect ending_of(plain) is none | some(:first_found)
      and asked.first_items(asked_plainly.size) == asked_plainly
    if plain.outcome is :connected(_, _, first_found, _) {
      expect findings.outcome is :connected(_, _, steps, _) and steps.size <= first_found.size
      expect ending_of(findings) is some(:settled | :unsettled(_)) and asked.size <= allowance
    } else {
      expect findings.outcome == plain.outcome and asked == asked_plainly
    }
  }
}

test "the servers hold nothing shorter than a settled chain, that both ends list" (seed: u64) {
  var rng = random.new(seed)
  for _ in 0..5 {
    whole = random_museum(edit rng)
    museum = damaged(whole, edit rng)
    (findings, _) = explore(museum, hides_redirects: rng.below(2) == 0, wants_shortest: true)
    :connected(start, goal, steps, _) = findings.outcome else continue
    match ending_of(findings) {
      some(:settled) => expect not hidden_chains.might_be_shorter(whole, start, goal, steps.size)
      else => expect ending_of(findings) == :unsettled(:unreadable)
        and not findings.known.gaps().is_empty()
    }
  }
}

test "it goes on just until the model calls the chain settled, or it can't" (seed: u64) {
  var rng = random.new(seed)
  museum = damaged(random_museum(edit rng), edit rng)
  (plain, _) = explore(museum)
  if plain.outcome is not :connected(..) { return }

  (last, _) = explore(museum, wants_shortest: true)
  for allowance in plain.requests_used..=last.requests_used {
    (findings, _) = explore(museum, allowance, wants_shortest: true)
    :connected(start, goal, steps, _) = findings.outcome else panic("the chain was lost")
    is_settled = not hidden_chains.might_be_shorter(findings.known.answers, start, goal, steps.size)
    expect (ending_of(findings) == :settled) == is_settled
    expect (ending_of(findings) == :unsettled(:out_of_requests)) == (allowance < last.requests_used)
  }
}
