import ./dossier { Answer }
import ./sketch { id }

// Work that grows with the square of the crowd would run past the test's time limit.
test "planning stays quick in a large dossier, whatever its people's records came to" {
  crowd = 30_000
  residents = List.filled_by(crowd, i => "lived_in people/p{i} 1700").join(", ")
  var known =
    sketch.fetched("objects/a: kept_in places/city 1700\nobjects/z\nplaces/city: {residents}")

  kind = each("read", "missing", "abandoned", "merged", "circle of one", "circle of two", "tail")
  for i in 0..crowd {
    person = id("people/p{i}")
    answer: Answer = match kind {
      "missing" => :missing
      "abandoned" => :abandoned
      "merged" if i % 2 == 1 => :moved(id("people/p{i - 1}"))
      "circle of one" => :moved(person)
      "circle of two" => :moved(id("people/p{i ^ 1}"))
      "tail" => :moved(id("people/p0"))
      else => :page(records.Page { id: person, name: "P", links: [] })
    }

    known.add(Request { id: person }, answer)
  }

  due: Outcome = if kind == "read" or kind == "merged" { :unconnected } else { :unreadable }
  question = Question { first: id("objects/a"), second: id("objects/z") }
  expect next_move(known, question, true) == :stop(due)
}
