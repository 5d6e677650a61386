// An old id stands for the record that it redirects to.
import server/scenarios { CommandResult, Peers, run_command }
import /src/fake_museum { Served }
import /src/gallery { Gallery }
import /src/main { with_servers }
import ./answers { could_not_read, found, vase_to_bowl }
import ./services { Services }

with scenarios
with Peers = Services.new()

test "two ids for one object are said to be the same" {
  with_servers(() => {
    var gallery = Gallery.two_makers()
    gallery.redirect("objects/urn", "objects/vase")
    Peers.show(gallery)
    (command, requests) =
      each(("urn vase", 2), ("urn vase --shortest --skip-huge", 2), ("vase vase", 1))
    expect run_command(command)
      == CommandResult { stdout: "Both of those are the Vase. [objects/vase]\n" }
    expect Peers.requests == requests
  })
}

test "an old id for an object that's gone is no object, and the other isn't asked for" {
  with_servers(() => {
    var gallery = Gallery.two_makers()
    gallery.redirect("objects/urn", "objects/vase")
    gallery.replace("objects/vase", Served { status: 410 })
    Peers.show(gallery)
    expect run_command("urn bowl")
      == CommandResult { exit_code: 2, stdout: "The collection has no object urn.\n" }
    expect Peers.requests == 2 and not Peers.were_asked_for("bowl")
  })
}

// The Bowl's only link is to an owner, whose id answers with this status and Ada's address.
fn owned_by_a_finch(status: u16) -> Gallery {
  var gallery = Gallery.unlinked()
  gallery.link("people/ada", "made", "objects/vase")
  gallery.list("objects/bowl", "owned", "people/a-finch")
  gallery.replace("people/a-finch", Served { status, location: "/people/ada" })
  gallery
}

test "each kind of redirect is followed" {
  with_servers(() => {
    chain = """
      From the Vase to the Bowl:

      1. The Vase was made by Ada. [objects/vase]
      2. Ada owned the Bowl. [objects/bowl]

      """
    expect vase_to_bowl(owned_by_a_finch(each(301, 302, 303, 307, 308))) == found(chain, 4)
    expect Peers.requests == 4
  })
}

test "a 300 isn't a redirect" {
  with_servers(() => {
    expect vase_to_bowl(owned_by_a_finch(300))
      == could_not_read(["people/a-finch: the register answered 300"])
  })
}
