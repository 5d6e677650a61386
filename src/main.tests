// These run the real main against two fake servers, on a simulated network and clock.
import server/scenarios {
  Behavior, CommandResult, FakeResponse, PeerRequest, Peers, peer_address, run_command, set_peer,
  set_peer_behavior,
}
import ./fake_museum { Served }
import ./gallery { Gallery }

with scenarios

// Ada and Bram met at the Forge, which has two pages, and Cleo came later. No maker lists an
// object, and the Jug names Ada by an old id.
fn the_forge() -> Gallery {
  var gallery = Gallery.empty()
  gallery.links_per_page = 2
  gallery.add_record("workshops/Forge", "Forge")
  for (object, made, maker, belonged) in [
    ("Jug", "1705", "Ada", "1700-1710"),
    ("Clock", "1715", "Bram", "1708-1720"),
    ("Cup", "1760", "Cleo", "1750-1770"),
  ] {
    gallery.add_record("objects/{object}", object)
    gallery.add_record("people/{maker}", maker)
    gallery.list("objects/{object}", "made", "people/{maker}", made)
    gallery.link("people/{maker}", "belonged_to", "workshops/Forge", belonged)
  }

  gallery.use_old_id("objects/Jug", "people/Ada", "people/Ada-F")
  gallery
}

const jug_to_clock = """
  From Jug to Clock:

  1. Jug was made by Ada in 1705. [objects/Jug]
  2. Ada belonged to Forge from 1700 to 1710. [people/Ada]
  3. Bram belonged to Forge from 1708 to 1720. [people/Bram]
     So Ada and Bram were both there from 1708 to 1710. [people/Ada, people/Bram]
  4. Bram made Clock in 1715. [objects/Clock]

  """

// A record answers with this status, for a time from when it's first asked for.
data Outage {
  target: Text,
  status: u16,
  lasts: Duration,
  headers: List<(Text, Text)> = [],
  began: MonotonicTime? = none,
}

// Both servers. They have no records until they've been shown a gallery.
shared type Services {
  requests: Int = 0,
  asked: Set<Text> = Set(),
  gallery: Gallery = Gallery.empty(),
  outage: Outage? = none,
}

fn Services.show(edit self, take gallery: Gallery) { @gallery = gallery }

fn Services.suffer(edit self, take outage: Outage) { @outage = outage }

Services is Peers {
  fn respond(edit self, request: PeerRequest) -> FakeResponse {
    @requests += 1
    ["GET", folder, key] = request.route else return FakeResponse { status: 400 }
    expect (request.peer == "collection") == (folder == "objects" or folder == "places")
    page = (request.query.get("page") else "1").to_int() else return FakeResponse { status: 400 }
    target = if page == 1 { "{folder}/{key}" } else { "{folder}/{key}?page={page}" }
    @asked.add(target)
    if edit @outage is some(outage) and outage.target == target {
      now = Clock.monotonic()
      began = outage.began else now
      outage.began = began
      if now - began < outage.lasts {
        return FakeResponse { status: outage.status, headers: outage.headers }
      }
    }

    served = @gallery.serve("{folder}/{key}", page)
    FakeResponse {
      status: served.status,
      headers: [("location", served.location)],
      body: served.body,
    }
  }
}

with Peers = Services {}

fn with_servers(scene: fn()) {
  variables: [Str] = [
    "COLLECTION_URL={peer_address("collection")}",
    "REGISTER_URL={peer_address("register")}",
  ]
  scenarios.run(main, autostart: false, settings: variables, scene)
}

test "it prints a chain" {
  with_servers(() => {
    Peers.show(the_forge())
    expect run_command("Jug Clock")
      == CommandResult { stdout: "{jug_to_clock}\nFound with 6 requests.\n" }
    expect Peers.requests == 6
  })
}

test "makers who were at a workshop at different times aren't connected" {
  with_servers(() => {
    Peers.show(the_forge())
    run = run_command("Jug Cup")
    expect run.exit_code == 1 and run.stdout.starts_with("No connection.")
  })
}

test "running out of requests settles nothing" {
  with_servers(() => {
    Peers.show(the_forge())
    run = run_command("Jug {each("Clock", "Cup")} --requests 5")
    expect run.exit_code == 3 and Peers.requests == 5
    expect run.stdout.starts_with("Not settled. The allowance of 5 requests ran out")
  })
}

test "a register that's out of order settles nothing" {
  with_servers(() => {
    Peers.show(the_forge())
    set_peer("register", each(:down, :stall, :drop, :status(500), :status(404), :status(429)))
    run = run_command("Jug Clock")
    expect run.exit_code == 4 and run.stderr == ""
    expect run.stdout.starts_with("Not settled.") and run.stdout.contains("read people/Ada-F: ")
  })
}

test "a wrong object, option or setting exits with 2" {
  with_servers(() => {
    Peers.show(the_forge())
    expect run_command("Jug Vase")
      == CommandResult { exit_code: 2, stdout: "The collection has no object Vase.\n" }

    command = each("Jug", "Jug ../x", "Jug Cup -n 0", "REGISTER_URL=ftp://x Jug Cup")
    run = run_command(command)
    expect run.exit_code == 2 and run.stdout == "" and Peers.requests == 2
  })
}

test "two ids for one object are said to be the same" {
  with_servers(() => {
    var gallery = Gallery.two_makers()
    gallery.redirect("objects/urn", "objects/vase")
    Peers.show(gallery)
    (command, requests) =
      each(("urn vase", 2), ("urn vase --shortest --skip-huge", 2), ("vase vase", 1))
    expect run_command(command)
      == CommandResult { stdout: "Both of those are the Vase. [objects/vase]\n" }
    expect Peers.requests == requests
  })
}

test "an old id for an object that's gone is no object, and the other isn't asked for" {
  with_servers(() => {
    var gallery = Gallery.two_makers()
    gallery.redirect("objects/urn", "objects/vase")
    gallery.replace("objects/vase", Served { status: 410 })
    Peers.show(gallery)
    expect run_command("urn bowl")
      == CommandResult { exit_code: 2, stdout: "The collection has no object urn.\n" }
    expect Peers.requests == 2 and not was_asked_for("bowl")
  })
}

test "an unreadable record is listed whether or not the allowance runs out" {
  with_servers(() => {
    var gallery = Gallery.two_makers()
    gallery.link("people/bram", "owned", "objects/jug")
    gallery.replace("people/ada", Served { status: 500 })
    Peers.show(gallery)
    gap = "people/ada: the register answered 500"
    stdout =
      "Not settled. The allowance of 4 requests ran out, so there may still be a connection. "
        + "Try a larger --requests.\nCouldn't read {gap}\n"
    expect run_command("vase bowl --requests 4") == CommandResult { exit_code: 3, stdout }
    expect run_command("vase bowl --requests 5") == could_not_read([gap])
  })
}

// The Bowl's only link is to an owner, whose id answers with this status and Ada's address.
fn owned_by_a_finch(status: u16) -> Gallery {
  var gallery = Gallery.unlinked()
  gallery.link("people/ada", "made", "objects/vase")
  gallery.list("objects/bowl", "owned", "people/a-finch")
  gallery.replace("people/a-finch", Served { status, location: "/people/ada" })
  gallery
}

test "each kind of redirect is followed" {
  with_servers(() => {
    chain = """
      From the Vase to the Bowl:

      1. The Vase was made by Ada. [objects/vase]
      2. Ada owned the Bowl. [objects/bowl]

      """
    expect vase_to_bowl(owned_by_a_finch(each(301, 302, 303, 307, 308))) == found(chain, 4)
    expect Peers.requests == 4
  })
}

test "a 300 isn't a redirect" {
  with_servers(() => {
    expect vase_to_bowl(owned_by_a_finch(300))
      == could_not_read(["people/a-finch: the register answered 300"])
  })
}

test "whatever fails, connected objects are never called unconnected, and the allowance holds" {
  with_servers(() => {
    Peers.show(the_forge())
    set_peer("register", :flaky(30))
    run = simulate(() => run_command("Jug Clock -n 8"))
    expect Peers.requests <= 8
    match run.exit_code {
      0 => expect run.stdout.starts_with("From Jug to Clock:")
      3 | 4 => expect run.stdout.starts_with("Not settled.")
      // The simulation also kills or stops the program, and breaks its standard output.
      137 | 143 => expect not run.stdout.contains("No connection")
      else => expect run.exit_code == 5 and run.stderr.contains("the answer couldn't be printed")
    }
  })
}

test "a reply that's too large to take settles nothing" {
  with_servers(() => {
    Peers.show(the_forge())
    set_peer_behavior("register", Behavior { body: " ".repeat(17 << 20) })
    run = run_command("Jug Clock")
    expect run.exit_code == 4 and run.stdout.contains("people/Bram: the reply is too large")
  })
}

// ## Harmless and harmful entries

fn vase_to_bowl(gallery: Gallery) -> CommandResult {
  Peers.show(gallery)
  run_command("vase bowl")
}

test "nulls and a link with an unknown relation don't change a chain" {
  with_servers(() => {
    var gallery = Gallery.two_makers_and_a_jug()
    gallery.link("people/ada", "owned", "objects/bowl", "1795-1810")
    plain = vase_to_bowl(gallery)
    expect plain.exit_code == 0
      and plain.stdout.lines()[2..5] == [
        "1. The Vase was made by Ada in 1790. [objects/vase]",
        "2. Ada owned the Bowl from 1795 to 1810. [objects/bowl]",
        "",
      ]

    gallery.add_members("people/ada", `"began": null, "ended": null, "pages": null`)
    expect vase_to_bowl(gallery) == plain

    fair = `{"relation": "exhibited_at", "to": "fairs/Paris 1798", "years": "spring"}`
    gallery.add_entry("people/ada", fair)
    expect vase_to_bowl(gallery) == plain
  })
}

test "a link with an unknown relation isn't followed, and No connection mentions it" {
  with_servers(() => {
    var gallery = Gallery.two_makers_and_a_jug()
    plain = vase_to_bowl(gallery)
    expect plain.stdout.starts_with("No connection.") and plain.stdout.lines().size == 1

    gallery.list("people/ada", "taught", "people/cleo")
    note = "Links with unknown relations were left out, such as one in people/ada.\n"
    expect vase_to_bowl(gallery) == CommandResult { exit_code: 1, stdout: plain.stdout + note }
    expect not Peers.asked.has("people/cleo")
  })
}

test "a faulty link of a known relation, or a link with none, makes its page unreadable" {
  with_servers(() => {
    var gallery = Gallery.two_makers_and_a_jug()
    gallery.add_entry(
      "people/ada",
      each(
        `{"relation": "owned", "to": "people/bram"}`,
        `{"relation": null, "to": "objects/bowl"}`,
        `{"to": "objects/bowl"}`,
      ),
    )
    run = vase_to_bowl(gallery)
    expect run.exit_code == 4 and run.stdout.contains("Couldn't read people/ada: it isn't a valid")
  })
}

// ## An object's first making

// Returns the chain's sentences without their numbers or sources, or none if there's no connection.
fn sentences_for(gallery: Gallery) -> List<Text>? {
  run = vase_to_bowl(gallery)
  if run.exit_code == 1 and run.stdout.starts_with("No connection.") { return none }
  expect run.exit_code == 0
  run.stdout.lines().filter_map(line => {
    (sentence, some(_)) = line.cut_text(" [") else return none
    Text(sentence[3..])
  })
}

// Returns the sentences of a chain that goes by Ada to the Jug, and by these to Bram.
fn by_way_of_the_jug(middle: [Text]) -> List<Text> {
  var sentences: List<Text> = ["The Vase was made by Ada in 1790.", "Ada made the Jug in 1800."]
  sentences.extend(middle)
  sentences + ["Bram made the Bowl."]
}

test "an object isn't owned before it's made, unless its began says so" {
  with_servers(() => {
    var gallery = Gallery.two_makers_and_a_jug()
    gallery.link("people/bram", "owned", "objects/jug", "1600-1610")
    expect sentences_for(gallery) is none

    gallery.add_members("objects/jug", "\"began\": {each(1590, -2147483648)}")
    expect sentences_for(gallery)
      == by_way_of_the_jug(["The Jug was owned by Bram from 1600 to 1610."])
  })
}

test "an ownership is cut to the earliest making" {
  with_servers(() => {
    var gallery = Gallery.two_makers_and_a_jug()
    gallery.link("people/bram", "owned", "objects/jug", "1790-1810")
    expect sentences_for(gallery)
      == by_way_of_the_jug(["The Jug was owned by Bram from 1800 to 1810."])

    gallery.link("people/cleo", "made", "objects/jug", "1795-1797")
    expect sentences_for(gallery)
      == by_way_of_the_jug(["The Jug was owned by Bram from 1795 to 1810."])
  })
}

test "an object meets nobody before it's made" {
  with_servers(() => {
    var gallery = Gallery.two_makers_and_a_jug()
    gallery.link("objects/jug", "kept_in", "places/york", "1600-1850")
    var stayed = copy gallery
    gallery.link("people/bram", "lived_in", "places/york", "1760-1799")
    expect sentences_for(gallery) is none

    stayed.link("people/bram", "lived_in", "places/york", "1760-1800")
    expect sentences_for(stayed) == by_way_of_the_jug([
      "The Jug was kept in York from 1800 to 1850.",
      "Bram lived in York from 1760 to 1800.",
      "So the Jug and Bram were both there in 1800.",
    ])
  })
}

test "an undated owner or maker has to have lived to see the first making" {
  with_servers(() => {
    relation = each("owned", "made")
    var gallery = Gallery.two_makers_and_a_jug()
    gallery.link("people/bram", relation, "objects/jug")
    var lived_on = copy gallery
    gallery.add_members("people/bram", `"ended": 1799`)
    expect sentences_for(gallery) is none

    lived_on.add_members("people/bram", `"ended": 1800`)
    expect sentences_for(lived_on) == by_way_of_the_jug(["The Jug was {relation} by Bram."])
  })
}

test "an undated maker wasn't born after the first making" {
  with_servers(() => {
    var gallery = Gallery.two_makers_and_a_jug()
    gallery.link("people/bram", "made", "objects/jug")
    gallery.add_members("people/bram", `"began": 1801`)
    expect sentences_for(gallery) is none
  })
}

test "an earlier making that's listed elsewhere is taken at its word" {
  with_servers(() => {
    var gallery = Gallery.two_makers_and_a_jug()
    gallery.list("people/bram", "made", "objects/jug", "1798")
    expect sentences_for(gallery) == by_way_of_the_jug(["The Jug was made by Bram in 1798."])
  })
}

test "an object that ended before its first making is still read, and can't have been owned" {
  with_servers(() => {
    var gallery = Gallery.two_makers_and_a_jug()
    gallery.link("people/ada", "owned", "objects/jug", "1690")
    gallery.link("people/bram", "owned", "objects/jug")
    gallery.add_members("objects/jug", `"ended": 1700`)
    expect sentences_for(gallery) is none
  })
}

// ## The shortest chain

// The first chain to be found is through the Mill. One through Cleo and York is shorter, if she was
// there from 1720.
fn mill_and_york(cleo_in_york: Str = "1725-1740") -> Gallery {
  var gallery = Gallery.unlinked()
  gallery.link("people/ada", "made", "objects/vase", "1700")
  gallery.link("people/cleo", "owned", "objects/vase", "1710-1730")
  gallery.link("people/bram", "made", "objects/bowl", "1705")
  gallery.link("objects/bowl", "kept_in", "places/york", "1720-1800")
  gallery.link("people/ada", "belonged_to", "workshops/mill", "1700-1710")
  gallery.link("people/bram", "belonged_to", "workshops/mill", "1700-1710")
  gallery.link("people/cleo", "lived_in", "places/york", cleo_in_york)
  gallery
}

const through_the_mill = """
  From the Vase to the Bowl:

  1. The Vase was made by Ada in 1700. [objects/vase]
  2. Ada belonged to the Mill from 1700 to 1710. [people/ada]
  3. Bram belonged to the Mill from 1700 to 1710. [people/bram]
     So Ada and Bram were both there from 1700 to 1710. [people/ada, people/bram]
  4. Bram made the Bowl in 1705. [objects/bowl]

  """

const through_york = """
  From the Vase to the Bowl:

  1. The Vase was owned by Cleo from 1710 to 1730. [objects/vase]
  2. Cleo lived in York from 1725 to 1740. [people/cleo]
  3. The Bowl was kept in York from 1720 to 1800. [objects/bowl]
     So Cleo and the Bowl were both there from 1725 to 1740. [people/cleo, objects/bowl]

  """

const is_shortest = "This is the shortest chain.\n"

fn found(chain: Str, requests: Int, ending: Str = "") -> CommandResult {
  CommandResult { stdout: "{chain}\nFound with {requests} requests.\n{ending}" }
}

// Each gap is as in "people/ada: the register answered 500".
fn could_not_read(gaps: [Text]) -> CommandResult {
  verdict = "Not settled. Some records couldn't be read, so there may still be a connection.\n"
  CommandResult {
    exit_code: 4,
    stdout: verdict + gaps.map(gap => "Couldn't read {gap}\n").join(""),
  }
}

test "--shortest goes on to a shorter chain, even if that takes the last request" {
  with_servers(() => {
    Peers.show(mill_and_york())
    expect run_command("vase bowl --shortest{each("", " --requests 7")}")
      == found(through_york, 7, is_shortest)
    expect Peers.requests == 7
    expect run_command("vase bowl") == found(through_the_mill, 5)
  })
}

test "a chain that the allowance is too small to settle is still shown" {
  with_servers(() => {
    Peers.show(mill_and_york())
    ending = "There may be a shorter chain: the allowance of 5 requests ran out.\n"
    expect run_command("vase bowl --shortest --requests 5") == found(through_the_mill, 5, ending)

    run = run_command("vase bowl --shortest --requests 4")
    expect run.exit_code == 3 and run == run_command("vase bowl --requests 4")
  })
}

test "the first chain is the shortest if the dates rule out the other way" {
  with_servers(() => {
    var gallery = mill_and_york(cleo_in_york: "1690-1719")
    Peers.show(gallery)
    expect run_command("vase bowl --shortest") == found(through_the_mill, 6, is_shortest)

    gallery.list("people/ada", "taught", "people/cleo")
    Peers.show(gallery)
    note = "Links with unknown relations were left out, such as one in people/ada.\n"
    expect run_command("vase bowl --shortest") == found(through_the_mill, 6, is_shortest + note)
  })
}

test "an unreadable record that could be in a shorter chain leaves it unsettled" {
  with_servers(() => {
    var gallery = mill_and_york()
    gallery.replace("people/cleo", Served { status: 500 })
    Peers.show(gallery)
    ending = "There may be a shorter chain: some records couldn't be read.\n"
      + "Couldn't read people/cleo: the register answered 500\n"
    expect run_command("vase bowl --shortest") == found(through_the_mill, 7, ending)
  })
}

test "an unreadable record that couldn't be in a shorter chain isn't mentioned" {
  with_servers(() => {
    var gallery = mill_and_york()
    gallery.link("people/bram", "owned", "objects/cup", "1706-1710")
    gallery.replace("objects/cup", Served { status: 500 })
    Peers.show(gallery)
    expect run_command("vase bowl --shortest") == found(through_york, 7, is_shortest)
  })
}

test "a shorter chain is found through an old id" {
  with_servers(() => {
    var gallery = mill_and_york(cleo_in_york: "1690-1719")
    gallery.list("people/cleo", "owned", "objects/bowl", "1730-1740")
    gallery.list("objects/bowl", "owned", "people/c-marsh", "1730-1740")
    gallery.redirect("people/c-marsh", "people/cleo")
    Peers.show(gallery)

    run = run_command("vase bowl --shortest")
    expect run.exit_code == 0 and run.stdout.ends_with(is_shortest)
    expect run.stdout.lines()[3].starts_with("2. Cleo owned the Bowl from 1730 to 1740. [")
      and run.stdout.lines()[4] == ""
  })
}

test "--shortest changes no answer that has no steps" {
  with_servers(() => {
    Peers.show(the_forge())
    objects = each("Jug Cup", "Jug Vase", "Jug Jug")
    expect run_command("{objects} --shortest") == run_command(objects)
  })
}

test "--help describes --shortest" {
  with_servers(() => { expect run_command("--help").stdout.contains("--shortest") })
}

test "whatever fails, only the shortest chain is called that, and the allowance holds" {
  with_servers(() => {
    Peers.show(mill_and_york())
    set_peer("register", :flaky(30))
    run = simulate(() => run_command("vase bowl --shortest -n 9"))
    expect Peers.requests <= 9
    if run.stdout.contains(is_shortest) { expect run.stdout.lines().size == 9 }
  })
}

// ## Leaving out huge records

// Ada and Bram both lived in York, with this many others. A longer chain is by the Mill and the
// Jug.
fn york_or_the_jug(others: Size = 300, take gallery: Gallery = Gallery.unlinked()) -> Gallery {
  gallery.links_per_page = 40
  gallery.link("people/ada", "made", "objects/vase", "1700")
  gallery.link("people/bram", "made", "objects/bowl", "1705")
  gallery.link("people/ada", "lived_in", "places/york", "1690-1730")
  gallery.link("people/bram", "lived_in", "places/york", "1690-1730")
  gallery.link("people/ada", "belonged_to", "workshops/mill", "1700-1710")
  gallery.link("people/cleo", "belonged_to", "workshops/mill", "1705-1720")
  gallery.link("people/cleo", "owned", "objects/jug", "1710-1720")
  gallery.link("people/bram", "made", "objects/jug", "1706")
  for i in 0..others {
    gallery.add_record("people/other{i}", "Other")
    gallery.link("people/other{i}", "lived_in", "places/york", "1690-1730")
  }

  gallery
}

const neighbors_in_york = """
  From the Vase to the Bowl:

  1. The Vase was made by Ada in 1700. [objects/vase]
  2. Ada lived in York from 1690 to 1730. [people/ada]
  3. Bram lived in York from 1690 to 1730. [people/bram]
     So Ada and Bram were both there from 1690 to 1730. [people/ada, people/bram]
  4. Bram made the Bowl in 1705. [objects/bowl]

  """

const through_the_jug = """
  From the Vase to the Bowl:

  1. The Vase was made by Ada in 1700. [objects/vase]
  2. Ada belonged to the Mill from 1700 to 1710. [people/ada]
  3. Cleo belonged to the Mill from 1705 to 1720. [workshops/mill]
     So Ada and Cleo were both there from 1705 to 1710. [people/ada, workshops/mill]
  4. Cleo owned the Jug from 1710 to 1720. [objects/jug]
  5. The Jug was made by Bram in 1706. [people/bram]
  6. Bram made the Bowl in 1705. [objects/bowl]

  """

fn was_asked_for(word: Str) -> Bool { Peers.asked.any(target => target.contains(word)) }

test "--skip-huge goes round a city, and asks for no more of it than its first page" {
  with_servers(() => {
    Peers.show(york_or_the_jug())
    expect run_command("vase bowl --skip-huge") == found(through_the_jug, 8)
    expect Peers.requests == 8 and not was_asked_for("?page") and not was_asked_for("other")
    expect run_command("vase bowl") == found(neighbors_in_york, 5)
  })
}

test "a huge record is left out under an old id too" {
  with_servers(() => {
    var gallery = york_or_the_jug()
    for lister in ["people/ada", "people/bram"] {
      gallery.use_old_id(lister, "places/york", "places/eboracum")
    }

    Peers.show(gallery)
    expect run_command("vase bowl --skip-huge") == found(through_the_jug, 9)
    expect not was_asked_for("?page") and not was_asked_for("other")
  })
}

test "a record of 50 links is kept, and one of 51 is left out" {
  with_servers(() => {
    var (fifty, fifty_one) = (york_or_the_jug(others: 48), york_or_the_jug(others: 49))
    fifty.links_per_page = none
    Peers.show(fifty)
    expect run_command("vase bowl --skip-huge") == found(neighbors_in_york, 5)
    expect run_command("vase bowl --skip-huge --shortest")
      == found(neighbors_in_york, 5, is_shortest)

    fifty_one.links_per_page = none
    Peers.show(fifty_one)
    expect run_command("vase bowl --skip-huge") == found(through_the_jug, 8)
  })
}

test "a dealer is left out like a city" {
  with_servers(() => {
    var gallery = york_or_the_jug()
    gallery.add_record("people/dov", "Dov")
    gallery.link("people/dov", "owned", "objects/vase", "1740-1750")
    gallery.link("people/dov", "owned", "objects/bowl", "1740-1750")
    for i in 0..60 {
      gallery.add_record("objects/other{i}", "Other")
      gallery.link("people/dov", "owned", "objects/other{i}", "1740-1750")
    }

    Peers.show(gallery)
    expect run_command("vase bowl --skip-huge") == found(through_the_jug, 9)
    expect not was_asked_for("?page") and not was_asked_for("other")
    expect sentences_for(gallery)
      == ["The Vase was owned by Dov from 1740 to 1750.", "Dov owned the Bowl from 1740 to 1750."]
  })
}

test "a huge object that was asked about is paged through" {
  with_servers(() => {
    var owned = Gallery.unlinked()
    for i in 0..60 {
      owned.add_record("people/owner{i}", "Owner")
      owned.link("people/owner{i}", "owned", "objects/vase", "1740-1750")
    }

    var gallery = york_or_the_jug(gallery: owned)
    gallery.remove_first_link("people/ada")
    Peers.show(gallery)
    run = run_command("vase bowl --skip-huge")
    expect run.exit_code == 0 and run.stdout.lines().size == through_the_jug.lines().size + 2
    expect run.stdout.lines()[2] == "1. The Vase was made by Ada in 1700. [objects/vase?page=2]"
    for (i, line) in [
      (4, "Cleo belonged to the Mill"),
      (6, "Cleo owned the Jug"),
      (8, "6. Bram made"),
    ] {
      expect run.stdout.lines()[i].contains(line)
    }

    expect not was_asked_for("york?page") and not was_asked_for("other")
  })
}

test "--skip-huge keeps to the allowance, and shows a chain through York if it has no other" {
  with_servers(() => {
    Peers.show(york_or_the_jug())
    run = run_command("vase bowl --skip-huge --requests 4")
    expect run.exit_code == 3 and Peers.requests == 4
    expect run == run_command("vase bowl --requests 4")

    allowance = each(5..8)
    ending = "This chain passes through a huge record. There may be one that doesn't: "
      + "the allowance of {allowance} requests ran out.\n"
    expect run_command("vase bowl --skip-huge --requests {allowance}")
      == found(neighbors_in_york, allowance, ending)
  })
}

test "a chain round a city isn't called the shortest when one through it is shorter" {
  with_servers(() => {
    Peers.show(york_or_the_jug())
    ending = "There may be a shorter chain, but only through a huge record.\n"
    expect run_command("vase bowl --skip-huge --shortest") == found(through_the_jug, 8, ending)
  })
}

test "objects that only a city's other pages join aren't called unconnected" {
  with_servers(() => {
    var gallery = york_or_the_jug()
    gallery.list("places/york", "kept_in", "objects/cup", "1700")
    Peers.show(gallery)
    stdout = "Not settled. Huge records were left out, so there may still be a connection. "
      + "Try without --skip-huge.\n"
    expect run_command("vase cup --skip-huge{each("", " --shortest")}")
      == CommandResult { exit_code: 6, stdout }
    expect not was_asked_for("?page") and not was_asked_for("other")
    expect run_command("vase cup").exit_code == 0
  })
}

test "--help describes --skip-huge" {
  with_servers(() => { expect run_command("--help").stdout.contains("--skip-huge") })
}

test "whatever fails, a city's other pages and people aren't asked for" {
  with_servers(() => {
    Peers.show(york_or_the_jug(others: 60))
    set_peer("collection", :flaky(30))
    run = simulate(() => run_command("vase bowl --skip-huge --shortest -n 12"))
    expect Peers.requests <= 12 and not was_asked_for("?page") and not was_asked_for("other")
    expect not run.stdout.contains("No connection") and not run.stdout.contains(is_shortest)
  })
}

// ## A server that repeats a page

// Adds 45 owners to an object, which fill its first page and begin its second.
fn add_owners(edit gallery: Gallery, key: Str, lists_first_again: Bool = false) {
  gallery.links_per_page = 40
  for i in 0..45 {
    if i == 40 and lists_first_again { gallery.list("objects/{key}", "owned", "people/{key}0") }

    gallery.add_record("people/{key}{i}", "Owner")
    gallery.link("people/{key}{i}", "owned", "objects/{key}")
  }
}

test "a page that repeats the first is unreadable, and doesn't lead to No connection" {
  with_servers(() => {
    var gallery = Gallery.unlinked()
    gallery.always_sends_page_1 = true
    for key in ["vase", "bowl"] {
      add_owners(edit gallery, key)
      gallery.link("people/ada", "made", "objects/{key}")
    }

    expect vase_to_bowl(gallery) == could_not_read([
      "objects/vase?page=2: it repeats page 1",
      "objects/bowl?page=2: it repeats page 1",
    ])
  })
}

test "a server that only sends first pages still gives a chain that's on them" {
  with_servers(() => {
    var gallery = Gallery.unlinked()
    gallery.always_sends_page_1 = true
    for key in ["vase", "bowl"] {
      gallery.link("people/ada", "made", "objects/{key}")
      add_owners(edit gallery, key)
    }

    expect sentences_for(gallery) == ["The Vase was made by Ada.", "Ada made the Bowl."]
  })
}

test "a page that only begins as the first does is read" {
  with_servers(() => {
    var gallery = Gallery.unlinked()
    for key in ["vase", "bowl"] {
      add_owners(edit gallery, key, lists_first_again: true)
      gallery.link("people/ada", "made", "objects/{key}")
    }

    expect sentences_for(gallery) == ["The Vase was made by Ada.", "Ada made the Bowl."]
    expect vase_to_bowl(gallery).stdout.lines()[2]
      == "1. The Vase was made by Ada. [objects/vase?page=2]"
  })
}

// ## A person with only one date

// Returns the second of the four steps by way of the Jug, which Bram owned, if there's a chain.
fn ada_and_the_jug(life: Str, relation: Str, jug_began: Int, years: Str = "") -> Text? {
  var gallery = Gallery.two_makers()
  gallery.add_members("people/ada", life)
  gallery.add_members("objects/jug", "\"began\": {jug_began}")
  gallery.link("people/ada", relation, "objects/jug", years)
  gallery.link("people/bram", "owned", "objects/jug")
  sentences = try sentences_for(gallery)
  expect sentences.size == 4
  sentences[1]
}

test "someone with only a birth has no undated link more than 110 years after it" {
  with_servers(() => {
    born = `"began": 1694`
    expect ada_and_the_jug(born, "owned", 1950) is none
    expect ada_and_the_jug(born, "owned", 1805) is none
    expect ada_and_the_jug(born, "owned", 1804) == "Ada owned the Jug."
    expect ada_and_the_jug(`"began": 1694, "ended": 1810`, "owned", 1805) == "Ada owned the Jug."
    expect ada_and_the_jug(born, "owned", 1805, "1805-1810")
      == "Ada owned the Jug from 1805 to 1810."
  })
}

test "someone with only a death has no undated link more than 110 years before it" {
  with_servers(() => {
    died = `"ended": 1750`
    expect ada_and_the_jug(died, "made", 1400) is none
    expect ada_and_the_jug(died, "made", 1639) is none
    expect ada_and_the_jug(died, "made", 1640) == "Ada made the Jug."
    expect ada_and_the_jug(died, "owned", 1400) == "Ada owned the Jug."
  })
}

test "the 110 years don't count a year 0, and may run past the last year there is" {
  with_servers(() => {
    expect ada_and_the_jug(`"began": -50`, "owned", 62) is none
    expect ada_and_the_jug(`"began": -50`, "owned", 61) == "Ada owned the Jug."
    expect ada_and_the_jug(`"ended": 110`, "made", -2) is none
    expect ada_and_the_jug(`"ended": 110`, "made", -1) == "Ada made the Jug."
    expect ada_and_the_jug(`"began": -2147483648`, "owned", 1950) is none
    expect ada_and_the_jug(`"began": 2147483640`, "owned", 2147483647) == "Ada owned the Jug."
    expect ada_and_the_jug(`"ended": -2147483640`, "made", -2147483647) == "Ada made the Jug."
  })
}

// ## Missing years

test "a link with only one of its years is for that year alone" {
  with_servers(() => {
    years = each(
      `{"first": 1700, "last": null}`,
      `{"first": 1700}`,
      `{"first": null, "last": 1700}`,
      `{"first": 1700, "last": 0}`,
    )
    expect sentences_for(Gallery.two_makers_at_the_mill(years, "1690-1720")) == [
      "The Vase was made by Ada.",
      "Ada belonged to the Mill in 1700.",
      "Bram belonged to the Mill from 1690 to 1720.",
      "So Ada and Bram were both there in 1700.",
      "Bram made the Bowl.",
    ]
    expect sentences_for(Gallery.two_makers_at_the_mill(years, "1701-1720")) is none
  })
}

test "years that end before they begin are still a flaw" {
  with_servers(() => {
    run = vase_to_bowl(Gallery.two_makers_at_the_mill(`{"first": 1710, "last": 1700}`, "1690-1720"))
    expect run.exit_code == 4 and run.stdout.contains("ends before it begins")
  })
}

test "a link with neither of its years is undated" {
  with_servers(() => {
    years = each(`{"first": 0, "last": 0}`, `{"first": null, "last": null}`, "\{}")
    expect sentences_for(Gallery.two_makers_at_the_mill(years, years)) is none

    var gallery = Gallery.two_makers()
    gallery.link("people/ada", "owned", "objects/bowl", years)
    expect sentences_for(gallery) == ["The Vase was made by Ada.", "Ada owned the Bowl."]
  })
}

test "years before 1 are told as BC" {
  with_servers(() => {
    gallery =
      Gallery.two_makers_at_the_mill(`{"first": -20, "last": 5}`, `{"first": -1, "last": 10}`)
    expect sentences_for(gallery) == [
      "The Vase was made by Ada.",
      "Ada belonged to the Mill from 20 BC to 5.",
      "Bram belonged to the Mill from 1 BC to 10.",
      "So Ada and Bram were both there from 1 BC to 5.",
      "Bram made the Bowl.",
    ]
    expect Peers.requests == 5
  })
}

const met_at_the_mill = """
  From the Vase to the Bowl:

  1. The Vase was made by Ada. [objects/vase]
  2. Ada belonged to the Mill from 1700 to 1710. [people/ada]
  3. Bram belonged to the Mill from 1705 to 1720. [people/bram]
     So Ada and Bram were both there from 1705 to 1710. [people/ada, people/bram]
  4. Bram made the Bowl. [objects/bowl]

  """

test "a 0 for began or ended counts as left out" {
  with_servers(() => {
    var gallery = Gallery.two_makers_at_the_mill()
    expect vase_to_bowl(gallery) == found(met_at_the_mill, 5)

    gallery.add_members("people/ada", each(`"began": 1680, "ended": 0`, `"began": 0, "ended": 0`))
    expect vase_to_bowl(gallery) == found(met_at_the_mill, 5)
    expect ada_and_the_jug(`"began": 1694, "ended": 0`, "owned", 1805) is none
    expect ada_and_the_jug(`"began": 0, "ended": 1750`, "made", 1639) is none
  })
}

// ## A rate limit

fn with_the_mill_answering(status: u16, lasts: Duration, options: Str = "") -> CommandResult {
  Peers.show(Gallery.two_makers_at_the_mill())
  Peers.suffer(Outage { target: "workshops/mill", status, lasts })
  run_command("vase bowl {options}")
}

test "a brief rate limit with no Retry-After is waited out" {
  with_servers(() => {
    expect with_the_mill_answering(429, 900ms) == found(met_at_the_mill, 6)
    expect with_the_mill_answering(429, 3s) == found(met_at_the_mill, 7)
  })
}

type BriefMilliseconds = Int where 0 <= it < 5000

test "a rate limit of under 5 s on any record changes no chain" (ms: BriefMilliseconds, at: u8) {
  with_servers(() => {
    records = ["objects/vase", "objects/bowl", "people/ada", "people/bram", "workshops/mill"]
    target = records[at % records.size]
    Peers.suffer(Outage { target, status: 429, lasts: Duration.from_ms(ms) })
    expect vase_to_bowl(Gallery.two_makers_at_the_mill()) == found(met_at_the_mill, Peers.requests)
  })
}

test "a lasting rate limit gets three tries, and a 503 isn't waited for as long" {
  with_servers(() => {
    (status, lasts): (u16, Duration) = each((429, 1h), (503, 3s))
    expect with_the_mill_answering(status, lasts)
      == could_not_read(["workshops/mill: the register answered {status}"])
    expect Peers.requests == 7
  })
}

test "a record that always answers 502 or 504 gets three tries" {
  with_servers(() => {
    status: u16 = each(502, 504)
    expect with_the_mill_answering(status, 1h)
      == could_not_read(["workshops/mill: the register answered {status}"])
    expect Peers.requests == 7
  })
}

test "a Retry-After of over 10 s isn't waited for" {
  with_servers(() => {
    Peers.suffer(Outage {
      target: "workshops/mill",
      status: 429,
      lasts: 1ms,
      headers: [("retry-after", "11")],
    })

    expect vase_to_bowl(Gallery.two_makers_at_the_mill())
      == could_not_read(["workshops/mill: the register answered 429"])
    expect Peers.requests == 5
  })
}

test "each try under a rate limit counts against the allowance" {
  with_servers(() => {
    expect with_the_mill_answering(429, 1h, "--requests 6").exit_code == 3 and Peers.requests == 6
  })
}
