import ./sketch { fetched, id, years }

const museum = """
  objects/jug 1720-2000: made people/ada 1720, owned people/ada-f 1721
  people/ada-f -> people/ada
  people/ada 1690-1730: belonged_to workshops/forge 1710-1740, belonged_to workshops/forge
  workshops/forge: belonged_to people/bram 1730-1750, belonged_to people/cleo 1731-1750
  people/bram
  people/cleo
  """

// Makes a step from the link at this position in the record `source`.
fn step(from: Str, to: Str, during: Str, source: Str, position: Size) -> Step {
  known = fetched(museum)
  request = Request { id: id(source) }
  link = (known.page(request) else panic("no such record")).links[position]
  Step { from: id(from), to: id(to), years: years(during), source: request, link }
}

fn jug_to_bram() -> List<Step> {
  [
    step("objects/jug", "people/ada", "1720", "objects/jug", 0),
    step("people/ada", "workshops/forge", "1710-1730", "people/ada", 0),
    step("workshops/forge", "people/bram", "1730-1750", "workshops/forge", 0),
  ]
}

fn holds_to(goal: Str, steps: [Step]) -> Bool {
  holds(fetched(museum), id("objects/jug"), id(goal), steps)
}

test "a true chain holds, even if a meeting has just one year or a link was redirected" {
  var steps = jug_to_bram()
  expect holds_to("people/bram", steps)

  steps[0] = step("objects/jug", "people/ada", "1721", "objects/jug", 1)
  expect holds_to("people/bram", steps)
}

test "a chain has to join the two ends" {
  steps = jug_to_bram()
  expect not holds_to("people/cleo", steps)
  expect not holds_to("people/bram", steps[1..])
  expect not holds_to("people/bram", [steps[0], steps[2]])
  expect not holds_to("people/bram", []) and holds_to("objects/jug", [])
}

test "even a chain of no steps needs its object's record" {
  expect not holds(fetched(museum), id("objects/unread"), id("objects/unread"), [])
}

test "a step has to be in the record that it names" {
  var steps = jug_to_bram()
  steps[2].source = Request { id: id(each("people/bram", "people/ada", "people/unread")) }
  expect not holds_to("people/bram", steps)
}

test "nobody appears twice, under either name" {
  there = step("objects/jug", "people/ada", "1720", "objects/jug", 0)
  back = step("people/ada", "objects/jug", "1721", "objects/jug", 1)
  expect not holds_to("objects/jug", [there, back])
  expect not holds_to("people/ada-f", [
    step("objects/jug", "people/ada-f", "1721", "objects/jug", 1),
  ])
}

test "nobody meets someone who joined after they died" {
  var steps = jug_to_bram()
  steps[1].years = years(each("1710-1730", "1710-1740"))
  steps[2] = step("workshops/forge", "people/cleo", "1731-1750", "workshops/forge", 1)
  expect not holds_to("people/cleo", steps)
}

test "an undated link shows no meeting" {
  var steps = jug_to_bram()
  steps[1] = step("people/ada", "workshops/forge", "1690-1730", "people/ada", 1)
  expect not holds_to("people/bram", steps)
}
