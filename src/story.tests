import random
import ./dossier { Answer }
import ./routes { Graph }
import ./sketch { fetched, id }
import ./small_worlds { World }

fn told(museum: Str) -> Text {
  known = fetched(museum)
  (start, goal) = (id("objects/Jug"), id("objects/Clock"))
  steps = Graph.of(known).shortest_chain(known, start, goal) else panic("no chain")
  tell(Findings { outcome: :connected(start, goal, steps, :first_found), known, requests_used: 9 })
}

test "each sentence reads onward, and names the record that states it" {
  museum = """
    objects/Jug: made people/Ada 1720-1722
    people/Ada 1690-1730: belonged_to workshops/Forge 1710-1740
    workshops/Forge
    workshops/Forge: belonged_to people/Bram 1730-1750
    people/Bram: owned objects/Cup
    objects/Cup: owned people/Cleo 1800
    people/Cleo
    places/York: lived_in people/Cleo 1790-1820, kept_in objects/Clock 1810-1900
    objects/Clock
    """
  expect told(museum) == """
    From Jug to Clock:

    1. Jug was made by Ada between 1720 and 1722. [objects/Jug]
    2. Ada belonged to Forge from 1710 to 1730. [people/Ada]
    3. Bram belonged to Forge from 1730 to 1750. [workshops/Forge?page=2]
       So Ada and Bram were both there in 1730. [people/Ada, workshops/Forge?page=2]
    4. Bram owned Cup. [people/Bram]
    5. Cup was owned by Cleo in 1800. [objects/Cup]
    6. Cleo lived in York from 1790 to 1820. [places/York]
    7. Clock was kept in York from 1810 to 1900. [places/York]
       So Cleo and Clock were both there from 1810 to 1820. [places/York]

    Found with 9 requests.

    """
}

test "each sentence, read back, is true of the museum and of the page that it cites" (seed: u64) {
  var rng = random.new(seed)
  (start, goal) = (id("objects/a"), id("objects/z"))
  for _ in 0..10 {
    world = World.random(edit rng)
    known = fetched(world.sketch())
    steps = Graph.of(known).shortest_chain(known, start, goal) else continue
    text = tell(Findings {
      outcome: :connected(start, goal, steps, :first_found),
      known,
      requests_used: 9,
    })

    var count = 0, meetings = 0
    for line in text.lines() {
      (sentence, some(cited)) = line.trim_suffix("]").cut_text(". [") else continue
      if sentence.strip_prefix("{count + 1}. ") is some(statement) {
        expect world.states(statement, cited)
        count += 1
      } else {
        expect world.brought_together(sentence, steps[count - 1].from.key)
        meetings += 1
      }
    }

    expect count == steps.size and meetings == steps.count(step => step.to.kind.is_venue)
  }
}

test period {
  Years { first: -50, last: 20 }    => "from 50 BC to 20"
  Years { first: 1700, last: 1700 } => "in 1700"
}

test "a name can't add a line of its own, or control the terminal" {
  jug = id("objects/jug")
  var known = Dossier.new()
  page = records.Page { id: jug, name: "Jug\n2. \u{1b}[2J", links: [] }
  known.add(Request { id: jug }, :page(page))
  expect tell(Findings { outcome: :same_object(jug), known, requests_used: 1 })
    == "Both of those are Jug\u{fffd}2. \u{fffd}[2J. [objects/jug]\n"
}

test "only the first few gaps are listed" {
  var known = Dossier.new()
  for i in 0..7 { known.add(Request { id: id("people/p{i}") }, Answer.missing) }
  lines = tell(Findings { outcome: :unreadable, known, requests_used: 7 })
  expect lines.starts_with("Not settled.")
  expect lines.ends_with("people/p4: there's no such record\nCouldn't read 2 more.\n")
}

test "No connection cites a skipped link's page, and Not settled mentions none" {
  york = id("places/york")
  page = records.Page { id: york, name: "York", pages: 2, links: [] }
  var known = Dossier.new()
  known.add(Request { id: york }, :page(page))
  known.add(Request { id: york, page: 2 }, :page(records.Page { ..page, skipped_links: 1 }))
  expect tell(Findings { outcome: :unconnected, known, requests_used: 2 }).lines()[1..]
    == ["Links with unknown relations were left out, such as one in places/york?page=2."]

  other = Findings { outcome: each(:out_of_requests, :unreadable), known, requests_used: 2 }
  expect not tell(other).contains("unknown relations")
}

fn told_with(known: Dossier, ending: Ending) -> Text {
  (start, goal) = (id("objects/a"), id("objects/z"))
  steps = Graph.of(known).shortest_chain(known, start, goal) else panic("no chain")
  tell(Findings { outcome: :connected(start, goal, steps, ending), known, requests_used: 9 })
}

test "a last resort says that it passes through a huge record, and why" {
  known = fetched(
    "objects/a: made people/ada\nobjects/z: made people/ada\npeople/ada\npeople/bram",
    failed: "people/bram",
  )
  opening = "{told_with(known, :first_found)}This chain passes through a huge record."
  expect told_with(known, :last_resort(none)) == "{opening} Every other lead was followed.\n"
  expect told_with(known, :last_resort(:out_of_requests))
    == "{opening} There may be one that doesn't: the allowance of 9 requests ran out.\n"
  expect told_with(known, :last_resort(:unreadable))
    == "{opening} There may be one that doesn't: some records couldn't be read.\n"
      + "Couldn't read people/bram: \n"
}
