import ./crowds { city }
import ./dossier { Answer }
import ./sketch { id }

// Work that grows with the square of the crowd would run past the test's time limit.
test "planning stays quick in a large dossier, whatever its people's records came to" {
  crowd = 30_000
  var known =
    sketch.fetched("objects/a: kept_in places/city 1700\nobjects/z\n{city("city", crowd)}")

  kind = each("read", "missing", "abandoned", "merged", "circle of one", "circle of two", "tail")
  for i in 0..crowd {
    person = id("people/city{i}")
    answer: Answer = match kind {
      "missing" => :missing
      "abandoned" => :abandoned
      "merged" if i % 2 == 1 => :moved(id("people/city{i - 1}"))
      "circle of one" => :moved(person)
      "circle of two" => :moved(id("people/city{i ^ 1}"))
      "tail" => :moved(id("people/city0"))
      else => :page(records.Page { id: person, name: "P", links: [] })
    }

    known.add(Request { id: person }, answer)
  }

  due: Outcome = if kind == "read" or kind == "merged" { :unconnected } else { :unreadable }
  question = Question { first: id("objects/a"), second: id("objects/z") }
  expect next_move(known, question, true) == :stop(due)
}
