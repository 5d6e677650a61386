import random
import ./sketch { fetched, id }
import ./small_worlds { World }

// Returns the keys along the chain from objects/a to objects/z.
fn route(museum: Str, left_out: Str = "") -> Text {
  known = fetched(museum)
  (start, goal) = (id("objects/a"), id("objects/z"))
  graph = Graph.of(known, Set.of(left_out.words().map(word => id(word))))
  steps = graph.shortest_chain(known, start, goal) else return "none"
  expect chain.holds(known, start, goal, steps)
  steps.map(step => "{step.to.key}").join(" ")
}

fn colleagues(ada: Str, bram: Str) -> Text {
  """
    objects/a: made people/ada
    objects/z: made people/bram
    people/ada: belonged_to workshops/forge {ada}
    people/bram: belonged_to workshops/forge {bram}
    workshops/forge
    """
}

test "two people meet at a workshop only if their years overlap" {
  expect route(colleagues("1700-1710", "1710-1720")) == "ada forge bram z"
  expect route(colleagues("1700-1710", "1711-1720")) == "none"
  expect route(colleagues("1700-1710", "")) == "none"
}

test "someone who left and came back didn't meet those who were there in between" {
  two_stays = "1700-1705, belonged_to workshops/forge 1720-1725"
  expect route(colleagues(two_stays, "1710-1715")) == "none"
  expect route(colleagues(two_stays, "1725-1730")) == "ada forge bram z"
}

test "someone who knew both can join two generations" {
  cleo = "people/cleo: belonged_to workshops/forge 1705-1745"
  expect route("{colleagues("1700-1710", "1740-1750")}\n{cleo}") == "ada forge cleo forge bram z"
}

test "the dead meet nobody, and nor does anyone at a workshop that has closed" {
  museum = colleagues("1700-1720", "1715-1730")
  expect route(museum.replace("people/ada:", "people/ada 1650-1714:")) == "none"
  expect route("{museum} 1600-1714") == "none"
}

test "owners of one object needn't have met, but each has to have lived when it existed" {
  museum = """
    objects/a: made people/ada
    objects/z: made people/bram
    objects/clock 1700-2000: owned people/ada, owned people/bram
    people/bram 1850-1900
    people/ada
    """
  expect route("{museum} 1650-1700") == "ada clock bram z"
  expect route("{museum} 1650-1699") == "none"
}

test "an object's maker wasn't born after it, unless a record dates their work" {
  museum = "objects/a 1610-2000: made people/ada\nobjects/z: made people/ada\npeople/ada"
  expect route("{museum} 1900-1980") == "none"
  expect route("{museum} 1611-1680") == "none"
  expect route("{museum} 1610-1680") == "ada z"
  expect route("{museum.replace("2000: made", "2000: owned")} 1900-1980") == "ada z"
  expect route("{museum.replace("ada\nobjects/z", "ada 1650\nobjects/z")} 1611-1680") == "ada z"
}

test "ids that redirect are one person, who has to have been read" {
  museum = "objects/a: made people/old\nobjects/z: made people/ada\npeople/old -> people/ada"
  expect route("{museum}\npeople/ada") == "ada z"
  expect route(museum) == "none"
  expect route("{museum}\npeople/ada -> people/old") == "none"
}

test "the shorter of two chains is chosen" {
  museum = colleagues("1700, owned objects/z", "1700")
  expect route(museum) == "ada z"
}

test "once everything is read, the chain is as short as the model's" (seed: u64) {
  var rng = random.new(seed)
  for _ in 0..10 {
    world = World.random(edit rng)
    known = fetched(world.sketch())
    steps = Graph.of(known).shortest_chain(known, id("objects/a"), id("objects/z"))
    expect steps?.size == world.fewest_steps()
  }
}

test "no chain passes through a record that's left out, under any id, whoever lists the link" {
  dov = each(
    "people/dov: owned objects/a, owned objects/z",
    "people/dov\npeople/old -> people/dov\nobjects/a: owned people/old\nobjects/z: owned people/old",
  )
  museum = "{colleagues("1700", "1700")}\n{dov}"
  expect route(museum) == "dov z"
  expect route(museum, left_out: "people/dov") == "ada forge bram z"
  expect route(museum, left_out: "people/dov workshops/forge") == "none"
}
