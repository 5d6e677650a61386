// With --shortest, it goes on until the chain is settled, and says whether it is.
import server/scenarios { Peers, run_command, set_peer }
import /src/fake_museum { Served }
import /src/gallery { Gallery }
import /src/main { with_servers }
import ./answers { found, is_shortest }
import ./services { Services }

with scenarios
with Peers = Services.new()

// The first chain to be found is through the Mill. One through Cleo and York is shorter, if she was
// there from 1720.
fn mill_and_york(cleo_in_york: Str = "1725-1740") -> Gallery {
  var gallery = Gallery.unlinked()
  gallery.link("people/ada", "made", "objects/vase", "1700")
  gallery.link("people/cleo", "owned", "objects/vase", "1710-1730")
  gallery.link("people/bram", "made", "objects/bowl", "1705")
  gallery.link("objects/bowl", "kept_in", "places/york", "1720-1800")
  gallery.link("people/ada", "belonged_to", "workshops/mill", "1700-1710")
  gallery.link("people/bram", "belonged_to", "workshops/mill", "1700-1710")
  gallery.link("people/cleo", "lived_in", "places/york", cleo_in_york)
  gallery
}

const through_the_mill = """
  From the Vase to the Bowl:

  1. The Vase was made by Ada in 1700. [objects/vase]
  2. Ada belonged to the Mill from 1700 to 1710. [people/ada]
  3. Bram belonged to the Mill from 1700 to 1710. [people/bram]
     So Ada and Bram were both there from 1700 to 1710. [people/ada, people/bram]
  4. Bram made the Bowl in 1705. [objects/bowl]

  """

const through_york = """
  From the Vase to the Bowl:

  1. The Vase was owned by Cleo from 1710 to 1730. [objects/vase]
  2. Cleo lived in York from 1725 to 1740. [people/cleo]
  3. The Bowl was kept in York from 1720 to 1800. [objects/bowl]
     So Cleo and the Bowl were both there from 1725 to 1740. [people/cleo, objects/bowl]

  """

test "--shortest goes on to a shorter chain, even if that takes the last request" {
  with_servers(() => {
    Peers.show(mill_and_york())
    expect run_command("vase bowl --shortest{each("", " --requests 7")}")
      == found(through_york, 7, is_shortest)
    expect Peers.requests == 7
    expect run_command("vase bowl") == found(through_the_mill, 5)
  })
}

test "a chain that the allowance is too small to settle is still shown" {
  with_servers(() => {
    Peers.show(mill_and_york())
    ending = "There may be a shorter chain: the allowance of 5 requests ran out.\n"
    expect run_command("vase bowl --shortest --requests 5") == found(through_the_mill, 5, ending)

    run = run_command("vase bowl --shortest --requests 4")
    expect run.exit_code == 3 and run == run_command("vase bowl --requests 4")
  })
}

test "the first chain is the shortest if the dates rule out the other way" {
  with_servers(() => {
    var gallery = mill_and_york(cleo_in_york: "1690-1719")
    Peers.show(gallery)
    expect run_command("vase bowl --shortest") == found(through_the_mill, 6, is_shortest)

    gallery.list("people/ada", "taught", "people/cleo")
    Peers.show(gallery)
    note = "Links with unknown relations were left out, such as one in people/ada.\n"
    expect run_command("vase bowl --shortest") == found(through_the_mill, 6, is_shortest + note)
  })
}

test "an unreadable record that could be in a shorter chain leaves it unsettled" {
  with_servers(() => {
    var gallery = mill_and_york()
    gallery.replace("people/cleo", Served { status: 500 })
    Peers.show(gallery)
    ending = "There may be a shorter chain: some records couldn't be read.\n"
      + "Couldn't read people/cleo: the register answered 500\n"
    expect run_command("vase bowl --shortest{each("", " --skip-huge")}")
      == found(through_the_mill, 7, ending)
  })
}

test "an unreadable record that couldn't be in a shorter chain isn't mentioned" {
  with_servers(() => {
    var gallery = mill_and_york()
    gallery.link("people/bram", "owned", "objects/cup", "1706-1710")
    gallery.replace("objects/cup", Served { status: 500 })
    Peers.show(gallery)
    expect run_command("vase bowl --shortest") == found(through_york, 7, is_shortest)
  })
}

test "a shorter chain is found through an old id" {
  with_servers(() => {
    var gallery = mill_and_york(cleo_in_york: "1690-1719")
    gallery.list("people/cleo", "owned", "objects/bowl", "1730-1740")
    gallery.list("objects/bowl", "owned", "people/c-marsh", "1730-1740")
    gallery.redirect("people/c-marsh", "people/cleo")
    Peers.show(gallery)

    run = run_command("vase bowl --shortest")
    expect run.exit_code == 0 and run.stdout.ends_with(is_shortest)
    expect run.stdout.lines()[3].starts_with("2. Cleo owned the Bowl from 1730 to 1740. [")
      and run.stdout.lines()[4] == ""
  })
}

test "whatever fails, only the shortest chain is called that, and the allowance holds" {
  with_servers(() => {
    Peers.show(mill_and_york())
    set_peer("register", :flaky(30))
    run = simulate(() => run_command("vase bowl --shortest -n 9"))
    expect Peers.requests <= 9
    if run.stdout.contains(is_shortest) { expect run.stdout.lines().size == 9 }
  })
}
