// Random museums with more records than those of small_worlds.tests, in the same years. Most of
// their links are listed alike at both ends, so they have several long ways from A to Z.
import random
import ./records { Kind, Relation }
import ./small_worlds { last_year, on_the_calendar }

fn random_years(edit rng: random.Rng) -> Text {
  first = rng.below(3)
  "{on_the_calendar(first)}-{on_the_calendar(first + rng.below(5))}"
}

fn random_life(edit rng: random.Rng) -> Text {
  match rng.below(10) {
    0 => random_years(edit rng)
    1 => "{on_the_calendar(0)}-?"
    2..=5 => "?-{on_the_calendar(last_year)}"
    else => "?-?"
  }
}

data Tie { relation: Relation, one: Text, other: Text }

// Returns the links of a walk from A to Z, by records of its own and some that are common to all.
fn random_route(number: Int, edit rng: random.Rng) -> List<Tie> {
  var route = List<Tie>(), kind = Kind.object, here: Text = "objects/a"
  fewest_steps = if number == 0 { 5 } else { 6 + rng.below(3) }
  loop {
    choices = Relation.all.filter(each => each.subject == kind or each.target == kind)
    relation = choices[rng.below(choices.size)]
    kind = if relation.subject == kind { relation.target } else { relation.subject }
    is_last = kind is :object and route.size + 1 >= fewest_steps
    key = if rng.below(8) == 0 { "common" } else { "r{number}-{route.size}" }
    next = if is_last { "objects/z" } else { "{kind.folder}/{key}" }
    route.push(Tie { relation, one: here, other: next })
    if is_last { return route }
    here = next
  }
}

// Returns the records in the form that sketch.tests reads.
pub fn sketch(edit rng: random.Rng) -> Text {
  var listed = Map<Text, List<Text>>()
  for Tie { relation, one, other } in List.filled_by(4, n => random_route(n, edit rng)).join([]) {
    years = if rng.below(10) == 0 { "" } else { random_years(edit rng) }
    for (lister, named) in [(one, other), (other, one)] {
      edit links = listed.get_or_insert(lister, [])
      if rng.below(20) == 0 { continue }
      id = if rng.below(4) == 0 { "{named}-old" } else { named }
      stated = if rng.below(20) == 0 { random_years(edit rng) } else { years }
      links.push("{relation.name} {id} {stated}")
    }
  }

  var text = ""
  for id, links in listed {
    life = random_life(edit rng)
    text.add("{id}-old -> {id}\n{id} {life}: ")

    // Repeating a link makes a record huge. Those on the shortest route are, so it's found late.
    if links.first() is some(link) and id.contains("/r0-") { text.add("{link}, ".repeat(51)) }
    for link in links {
      text.add(if rng.below(4) == 0 { "\n{id}: {link}" } else { ", {link}" })
    }

    text.add("\n")
  }

  text
}
