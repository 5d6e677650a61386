// With --skip-huge, it looks for a chain that passes through no huge record.
import server/scenarios { CommandResult, Peers, run_command, set_peer }
import /src/gallery { Gallery }
import /src/main { with_servers }
import ./answers { found, is_shortest, sentences_for }
import ./services { Services }

with scenarios
with Peers = Services.new()

// Ada and Bram both lived in York, with this many others. A longer chain is by the Mill and the
// Jug.
fn york_or_the_jug(others: Size = 300, take gallery: Gallery = Gallery.unlinked()) -> Gallery {
  gallery.links_per_page = 40
  gallery.link("people/ada", "made", "objects/vase", "1700")
  gallery.link("people/bram", "made", "objects/bowl", "1705")
  gallery.link("people/ada", "lived_in", "places/york", "1690-1730")
  gallery.link("people/bram", "lived_in", "places/york", "1690-1730")
  gallery.link("people/ada", "belonged_to", "workshops/mill", "1700-1710")
  gallery.link("people/cleo", "belonged_to", "workshops/mill", "1705-1720")
  gallery.link("people/cleo", "owned", "objects/jug", "1710-1720")
  gallery.link("people/bram", "made", "objects/jug", "1706")
  gallery.add_crowd(others, "people/other", "lived_in", "places/york", "1690-1730")
  gallery
}

const neighbors_in_york = """
  From the Vase to the Bowl:

  1. The Vase was made by Ada in 1700. [objects/vase]
  2. Ada lived in York from 1690 to 1730. [people/ada]
  3. Bram lived in York from 1690 to 1730. [people/bram]
     So Ada and Bram were both there from 1690 to 1730. [people/ada, people/bram]
  4. Bram made the Bowl in 1705. [objects/bowl]

  """

const through_the_jug = """
  From the Vase to the Bowl:

  1. The Vase was made by Ada in 1700. [objects/vase]
  2. Ada belonged to the Mill from 1700 to 1710. [people/ada]
  3. Cleo belonged to the Mill from 1705 to 1720. [workshops/mill]
     So Ada and Cleo were both there from 1705 to 1710. [people/ada, workshops/mill]
  4. Cleo owned the Jug from 1710 to 1720. [objects/jug]
  5. The Jug was made by Bram in 1706. [people/bram]
  6. Bram made the Bowl in 1705. [objects/bowl]

  """

test "--skip-huge goes round a city, and asks for no more of it than its first page" {
  with_servers(() => {
    Peers.show(york_or_the_jug())
    expect run_command("vase bowl --skip-huge") == found(through_the_jug, 8)
    expect Peers.requests == 8
      and not Peers.were_asked_for("?page")
      and not Peers.were_asked_for("other")
    expect run_command("vase bowl") == found(neighbors_in_york, 5)
  })
}

test "a huge record is left out under an old id too" {
  with_servers(() => {
    var gallery = york_or_the_jug()
    for lister in ["people/ada", "people/bram"] {
      gallery.use_old_id(lister, "places/york", "places/eboracum")
    }

    Peers.show(gallery)
    expect run_command("vase bowl --skip-huge") == found(through_the_jug, 9)
    expect not Peers.were_asked_for("?page") and not Peers.were_asked_for("other")
  })
}

test "a record of 50 links is kept, and one of 51 is left out" {
  with_servers(() => {
    var (fifty, fifty_one) = (york_or_the_jug(others: 48), york_or_the_jug(others: 49))
    fifty.links_per_page = none
    Peers.show(fifty)
    expect run_command("vase bowl --skip-huge") == found(neighbors_in_york, 5)
    expect run_command("vase bowl --skip-huge --shortest")
      == found(neighbors_in_york, 5, is_shortest)

    fifty_one.links_per_page = none
    Peers.show(fifty_one)
    expect run_command("vase bowl --skip-huge") == found(through_the_jug, 8)
  })
}

test "a dealer is left out like a city" {
  with_servers(() => {
    var gallery = york_or_the_jug()
    gallery.add_record("people/dov", "Dov")
    gallery.link("people/dov", "owned", "objects/vase", "1740-1750")
    gallery.link("people/dov", "owned", "objects/bowl", "1740-1750")
    gallery.add_crowd(60, "objects/other", "owned", "people/dov", "1740-1750")
    Peers.show(gallery)
    expect run_command("vase bowl --skip-huge") == found(through_the_jug, 9)
    expect not Peers.were_asked_for("?page") and not Peers.were_asked_for("other")
    expect sentences_for(gallery)
      == ["The Vase was owned by Dov from 1740 to 1750.", "Dov owned the Bowl from 1740 to 1750."]
  })
}

test "a huge object that was asked about is paged through" {
  with_servers(() => {
    var owned = Gallery.unlinked()
    owned.add_crowd(60, "people/owner", "owned", "objects/vase", "1740-1750")
    var gallery = york_or_the_jug(gallery: owned)
    gallery.remove_first_link("people/ada")
    Peers.show(gallery)
    run = run_command("vase bowl --skip-huge")
    expect run.exit_code == 0 and run.stdout.lines().size == through_the_jug.lines().size + 2
    expect run.stdout.lines()[2] == "1. The Vase was made by Ada in 1700. [objects/vase?page=2]"
    for (i, line) in [
      (4, "Cleo belonged to the Mill"),
      (6, "Cleo owned the Jug"),
      (8, "6. Bram made"),
    ] {
      expect run.stdout.lines()[i].contains(line)
    }

    expect not Peers.were_asked_for("york?page") and not Peers.were_asked_for("other")
  })
}

test "--skip-huge keeps to the allowance, and shows a chain through York if it has no other" {
  with_servers(() => {
    Peers.show(york_or_the_jug())
    run = run_command("vase bowl --skip-huge --requests 4")
    expect run.exit_code == 3 and Peers.requests == 4
    expect run == run_command("vase bowl --requests 4")

    allowance = each(5..8)
    ending = "This chain passes through a huge record. There may be one that doesn't: "
      + "the allowance of {allowance} requests ran out.\n"
    expect run_command("vase bowl --skip-huge --requests {allowance}")
      == found(neighbors_in_york, allowance, ending)
  })
}

test "a chain round a city isn't called the shortest when one through it is shorter" {
  with_servers(() => {
    Peers.show(york_or_the_jug())
    ending = "There may be a shorter chain, but only through a huge record.\n"
    expect run_command("vase bowl --skip-huge --shortest") == found(through_the_jug, 8, ending)
  })
}

test "objects that only a city's other pages join aren't called unconnected" {
  with_servers(() => {
    var gallery = york_or_the_jug()
    gallery.list("places/york", "kept_in", "objects/cup", "1700")
    Peers.show(gallery)
    stdout = "Not settled. Huge records were left out, so there may still be a connection. "
      + "Try without --skip-huge.\n"
    expect run_command("vase cup --skip-huge{each("", " --shortest")}")
      == CommandResult { exit_code: 6, stdout }
    expect not Peers.were_asked_for("?page") and not Peers.were_asked_for("other")
    expect run_command("vase cup").exit_code == 0
  })
}

test "whatever fails, a city's other pages and people aren't asked for" {
  with_servers(() => {
    Peers.show(york_or_the_jug(others: 60))
    set_peer("collection", :flaky(30))
    run = simulate(() => run_command("vase bowl --skip-huge --shortest -n 12"))
    expect Peers.requests <= 12
      and not Peers.were_asked_for("?page")
      and not Peers.were_asked_for("other")
    expect not run.stdout.contains("No connection") and not run.stdout.contains(is_shortest)
  })
}
