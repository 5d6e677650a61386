// Each verdict is given when it's due, with its exit code.
import server/scenarios { Behavior, CommandResult, Peers, run_command, set_peer, set_peer_behavior }
import /src/fake_museum { Served }
import /src/gallery { Gallery }
import /src/main { with_servers }
import ./answers { could_not_read }
import ./services { Services }

with scenarios
with Peers = Services.new()

// Ada and Bram met at the Forge, which has two pages, and Cleo came later. No maker lists an
// object, and the Jug names Ada by an old id.
fn the_forge() -> Gallery {
  var gallery = Gallery.empty()
  gallery.links_per_page = 2
  gallery.add_record("workshops/Forge", "Forge")
  for (object, made, maker, belonged) in [
    ("Jug", "1705", "Ada", "1700-1710"),
    ("Clock", "1715", "Bram", "1708-1720"),
    ("Cup", "1760", "Cleo", "1750-1770"),
  ] {
    gallery.add_record("objects/{object}", object)
    gallery.add_record("people/{maker}", maker)
    gallery.list("objects/{object}", "made", "people/{maker}", made)
    gallery.link("people/{maker}", "belonged_to", "workshops/Forge", belonged)
  }

  gallery.use_old_id("objects/Jug", "people/Ada", "people/Ada-F")
  gallery
}

const jug_to_clock = """
  From Jug to Clock:

  1. Jug was made by Ada in 1705. [objects/Jug]
  2. Ada belonged to Forge from 1700 to 1710. [people/Ada]
  3. Bram belonged to Forge from 1708 to 1720. [people/Bram]
     So Ada and Bram were both there from 1708 to 1710. [people/Ada, people/Bram]
  4. Bram made Clock in 1715. [objects/Clock]

  """

test "it prints a chain" {
  with_servers(() => {
    Peers.show(the_forge())
    expect run_command("Jug Clock")
      == CommandResult { stdout: "{jug_to_clock}\nFound with 6 requests.\n" }
    expect Peers.requests == 6
  })
}

test "makers who were at a workshop at different times aren't connected" {
  with_servers(() => {
    Peers.show(the_forge())
    run = run_command("Jug Cup")
    expect run.exit_code == 1 and run.stdout.starts_with("No connection.")
  })
}

test "running out of requests settles nothing" {
  with_servers(() => {
    Peers.show(the_forge())
    run = run_command("Jug {each("Clock", "Cup")} --requests 5")
    expect run.exit_code == 3 and Peers.requests == 5
    expect run.stdout.starts_with("Not settled. The allowance of 5 requests ran out")
  })
}

test "a register that's out of order settles nothing" {
  with_servers(() => {
    Peers.show(the_forge())
    set_peer("register", each(:down, :stall, :drop, :status(500), :status(404), :status(429)))
    run = run_command("Jug Clock")
    expect run.exit_code == 4 and run.stderr == ""
    expect run.stdout.starts_with("Not settled.") and run.stdout.contains("read people/Ada-F: ")
  })
}

test "a reply that's too large to take settles nothing" {
  with_servers(() => {
    Peers.show(the_forge())
    set_peer_behavior("register", Behavior { body: " ".repeat(17 << 20) })
    run = run_command("Jug Clock")
    expect run.exit_code == 4 and run.stdout.contains("people/Bram: the reply is too large")
  })
}

test "an unreadable record is listed whether or not the allowance runs out" {
  with_servers(() => {
    var gallery = Gallery.two_makers()
    gallery.link("people/bram", "owned", "objects/jug")
    gallery.replace("people/ada", Served { status: 500 })
    Peers.show(gallery)
    gap = "people/ada: the register answered 500"
    stdout =
      "Not settled. The allowance of 4 requests ran out, so there may still be a connection. "
        + "Try a larger --requests.\nCouldn't read {gap}\n"
    expect run_command("vase bowl --requests 4") == CommandResult { exit_code: 3, stdout }
    expect run_command("vase bowl --requests 5") == could_not_read([gap])
  })
}

test "whatever fails, connected objects are never called unconnected, and the allowance holds" {
  with_servers(() => {
    Peers.show(the_forge())
    set_peer("register", :flaky(30))
    run = simulate(() => run_command("Jug Clock -n 8"))
    expect Peers.requests <= 8
    match run.exit_code {
      0 => expect run.stdout.starts_with("From Jug to Clock:")
      3 | 4 => expect run.stdout.starts_with("Not settled.")
      // The simulation also kills or stops the program, and breaks its standard output.
      137 | 143 => expect not run.stdout.contains("No connection")
      else => expect run.exit_code == 5 and run.stderr.contains("the answer couldn't be printed")
    }
  })
}

test "a wrong object, option or setting exits with 2" {
  with_servers(() => {
    Peers.show(the_forge())
    expect run_command("Jug Vase")
      == CommandResult { exit_code: 2, stdout: "The collection has no object Vase.\n" }

    command = each("Jug", "Jug ../x", "Jug Cup -n 0", "REGISTER_URL=ftp://x Jug Cup")
    run = run_command(command)
    expect run.exit_code == 2 and run.stdout == "" and Peers.requests == 2
  })
}

test "--shortest changes no answer that has no steps" {
  with_servers(() => {
    Peers.show(the_forge())
    objects = each("Jug Cup", "Jug Vase", "Jug Jug")
    expect run_command("{objects} --shortest") == run_command(objects)
  })
}
