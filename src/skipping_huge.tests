// What a search does with --skip-huge, including its last resort.
import random
import ./crowds { city, crowd }
import ./dossier { Answer, Request }
import ./explorer { colleagues, ending_of, explore }
import ./hidden_chains
import ./random_museums { crowded_museum, damaged, random_museum }
import ./routes { Graph }
import ./sketch { answers, id }
import ./small_worlds { World, most_redirects, old_id, things }
import ./verdicts { Ending, Obstacle }

// A is kept in a huge city, which lists the link `first` on its first page, and Bram on its second.
fn with_a_city(museum: Str, first: Str = "") -> Map<Request, Answer> {
  answers("""
    {museum.replace("objects/a:", "objects/a: kept_in places/city 1700,")}
    {city("city", 26, first: first)}
    places/city: lived_in people/bram 1700
    """)
}

test "a huge record that's left out unread never leads to No connection" {
  strangers = colleagues.replace("1710-1720", "1711-1720")
  var museum = with_a_city(strangers)
  (findings, asked) = explore(museum, skips_huge: true)
  expect findings.outcome is :huge_left_out and findings.known.gaps().is_empty()
  expect asked.size == 7 and asked.has("places/city")
  expect explore(museum, 6, skips_huge: true).0.outcome is :out_of_requests

  museum[Request { id: id("workshops/forge") }] = :failed("")
  expect explore(museum, skips_huge: true).0.outcome is :unreadable
}

test "there's still no connection if leaving out a huge record left nothing unread" {
  museum = """
    objects/a: kept_in places/city 1700
    objects/z
    places/city: {crowd(51, "kept_in objects/a 1700")}
    """
  expect explore(answers(museum), skips_huge: true).0.outcome is :unconnected
}

test "a chain through a huge record's first page is a last resort, and the reason is given" {
  bram = "lived_in people/bram 1700"
  (by_forge, _) = explore(with_a_city(colleagues, first: bram), skips_huge: true)
  expect by_forge.outcome is :connected(_, _, steps, _) and steps.size == 4
  expect ending_of(by_forge) == :first_found

  var museum = with_a_city(colleagues.replace("1710-1720", "1711-1720"), first: bram)
  obstacle: Obstacle? = each(none, :out_of_requests, :unreadable)
  if obstacle == :unreadable { museum[Request { id: id("workshops/forge") }] = :failed("") }
  allowance = if obstacle == :out_of_requests { 6 } else { 200 }
  (findings, asked) =
    explore(museum, allowance, wants_shortest: each(false, true), skips_huge: true)
  expect findings.outcome is :connected(_, _, steps, _)
    and steps.map(step => "{step.to.key}") == ["city", "bram", "z"]
  expect ending_of(findings) == :last_resort(obstacle)
  expect asked.size == min(allowance, 7)
}

test "the two objects are never left out, even if they were given by old ids" {
  museum = """
    objects/old -> objects/a
    objects/older -> objects/z
    objects/a: {crowd(51, "owned people/dov")}
    objects/a: made people/ada
    objects/z: {crowd(51, "owned people/eli")}
    objects/z: made people/ada
    people/ada
    """
  (findings, _) = explore(answers(museum), 200, "objects/old", "objects/older", skips_huge: true)
  expect findings.outcome is :connected(_, _, steps, _) and steps.size == 2
}

// ## On random museums

test "it finds a chain without a huge record just when the model has one" (seed: u64) {
  var rng = random.new(seed)
  for _ in 0..5 {
    world = World.random(edit rng)
    (findings, asked) = explore(
      answers(world.sketch()),
      first: old_id("objects/a", rng.below(most_redirects + 1)),
      second: old_id("objects/z", rng.below(most_redirects + 1)),
      hides_redirects: rng.below(2) == 0,
      skips_huge: true,
    )

    huge = world.huge_things().map(thing => things[thing])
    avoids_huge = findings.outcome is :connected(_, _, steps, _)
      and not steps.any(step => huge.has("{step.to}"))
    expect avoids_huge == (world.without_huge().discoverable().fewest_steps() is not none)
    expect (ending_of(findings) is some(:last_resort(_)))
      == (findings.outcome is :connected(..) and not avoids_huge)
    if findings.outcome is :unconnected { expect world.discoverable().fewest_steps() is none }

    // It never asks for a huge record's other pages, or for what only those records lead to.
    named = world.without_huge().named()
    for thing, name in things {
      if huge.has(name) {
        expect not asked.any(each => each.starts_with("{name}?"))
        expect not asked.any(each => each.ends_with("/bystander{thing}"))
      }

      if not named.has(thing) { expect not asked.any(each => each.starts_with(name)) }
    }
  }
}

test "with huge records left out, it goes on just until the model has no other doubt" (seed: u64) {
  var rng = random.new(seed)
  museum = crowded_museum(edit rng)
  (plain, asked_plainly) = explore(museum, skips_huge: true)
  (last, asked) = explore(museum, wants_shortest: true, skips_huge: true)
  expect asked.first_items(asked_plainly.size) == asked_plainly
  if ending_of(plain) is none | some(:last_resort(_)) {
    expect last.outcome == plain.outcome and asked == asked_plainly
    return
  }

  for allowance in plain.requests_used..=last.requests_used {
    (findings, _) = explore(museum, allowance, wants_shortest: true, skips_huge: true)
    :connected(start, goal, steps, _) = findings.outcome else panic("the chain was lost")
    (known, length) = (findings.known, steps.size)
    expect plain.outcome is :connected(_, _, first_found, _) and length <= first_found.size
    for request, answer in known.answers {
      if request.page == 1
          and answer is :page(page)
          and hidden_chains.is_skipped(page, start, goal) {
        expect not steps.any(step => step.to == page.id)
        expect not asked.any(each => each.starts_with("{page.id}?"))
      }
    }

    due: Ending = if hidden_chains.might_be_shorter(known.answers, start, goal, length, true) {
      :unsettled(if allowance < last.requests_used { :out_of_requests } else { :unreadable })
    } else if hidden_chains.might_be_shorter(known.answers, start, goal, length)
        or Graph.of(known).shortest_chain(known, start, goal)?.size != length {
      :settled_without_huge
    } else {
      :settled
    }

    expect ending_of(findings) == due
    expect (due is :unsettled(:out_of_requests)) == (allowance < last.requests_used)
  }
}

test "a search that comes across no huge record is the same with the option" (seed: u64) {
  var rng = random.new(seed)
  for _ in 0..5 {
    museum = damaged(random_museum(edit rng), edit rng)
    (allowance, wants_shortest) = (rng.below(60), rng.below(2) == 0)
    (plain, asked_plainly) = explore(museum, allowance, wants_shortest: wants_shortest)
    met_one = plain.known.answers.any((request, answer) => {
      request.page == 1
        and answer is :page(page)
        and hidden_chains.is_skipped(page, id("objects/a"), id("objects/z"))
    })

    if met_one { continue }
    (findings, asked) = explore(museum, allowance, wants_shortest: wants_shortest, skips_huge: true)
    expect findings.outcome == plain.outcome and asked == asked_plainly
  }
}
