// What a page may hold, and when it doesn't count as read.
import server/scenarios { CommandResult, Peers }
import /src/gallery { Gallery }
import /src/main { with_servers }
import ./answers { could_not_read, sentences_for, vase_to_bowl }
import ./services { Services }

with scenarios
with Peers = Services.new()

// ## Harmless and harmful entries

test "nulls and a link with an unknown relation don't change a chain" {
  with_servers(() => {
    var gallery = Gallery.two_makers_and_a_jug()
    gallery.link("people/ada", "owned", "objects/bowl", "1795-1810")
    plain = vase_to_bowl(gallery)
    expect plain.exit_code == 0
      and plain.stdout.lines()[2..5] == [
        "1. The Vase was made by Ada in 1790. [objects/vase]",
        "2. Ada owned the Bowl from 1795 to 1810. [objects/bowl]",
        "",
      ]

    gallery.add_members("people/ada", `"began": null, "ended": null, "pages": null`)
    expect vase_to_bowl(gallery) == plain

    fair = `{"relation": "exhibited_at", "to": "fairs/Paris 1798", "years": "spring"}`
    gallery.add_entry("people/ada", fair)
    expect vase_to_bowl(gallery) == plain
  })
}

test "a link with an unknown relation isn't followed, and No connection mentions it" {
  with_servers(() => {
    var gallery = Gallery.two_makers_and_a_jug()
    plain = vase_to_bowl(gallery)
    expect plain.stdout.starts_with("No connection.") and plain.stdout.lines().size == 1

    gallery.list("people/ada", "taught", "people/cleo")
    note = "Links with unknown relations were left out, such as one in people/ada.\n"
    expect vase_to_bowl(gallery) == CommandResult { exit_code: 1, stdout: plain.stdout + note }
    expect not Peers.asked.has("people/cleo")
  })
}

test "a faulty link of a known relation, or a link with none, makes its page unreadable" {
  with_servers(() => {
    var gallery = Gallery.two_makers_and_a_jug()
    gallery.add_entry(
      "people/ada",
      each(
        `{"relation": "owned", "to": "people/bram"}`,
        `{"relation": null, "to": "objects/bowl"}`,
        `{"to": "objects/bowl"}`,
      ),
    )
    run = vase_to_bowl(gallery)
    expect run.exit_code == 4 and run.stdout.contains("Couldn't read people/ada: it isn't a valid")
  })
}

test "years that end before they begin are still a flaw" {
  with_servers(() => {
    run = vase_to_bowl(Gallery.two_makers_at_the_mill(`{"first": 1710, "last": 1700}`, "1690-1720"))
    expect run.exit_code == 4 and run.stdout.contains("ends before it begins")
  })
}

// ## A server that repeats a page

// Adds 45 owners to an object, which fill its first page and begin its second.
fn add_owners(edit gallery: Gallery, key: Str, lists_first_again: Bool = false) {
  gallery.links_per_page = 40
  gallery.add_crowd(40, "people/{key}", "owned", "objects/{key}")
  if lists_first_again { gallery.list("objects/{key}", "owned", "people/{key}0") }
  gallery.add_crowd(5, "people/late-{key}", "owned", "objects/{key}")
}

test "a page that repeats the first is unreadable, and doesn't lead to No connection" {
  with_servers(() => {
    var gallery = Gallery.unlinked()
    gallery.always_sends_page_1 = true
    for key in ["vase", "bowl"] {
      add_owners(edit gallery, key)
      gallery.link("people/ada", "made", "objects/{key}")
    }

    expect vase_to_bowl(gallery) == could_not_read([
      "objects/vase?page=2: it repeats page 1",
      "objects/bowl?page=2: it repeats page 1",
    ])
  })
}

test "a server that only sends first pages still gives a chain that's on them" {
  with_servers(() => {
    var gallery = Gallery.unlinked()
    gallery.always_sends_page_1 = true
    for key in ["vase", "bowl"] {
      gallery.link("people/ada", "made", "objects/{key}")
      add_owners(edit gallery, key)
    }

    expect sentences_for(gallery) == ["The Vase was made by Ada.", "Ada made the Bowl."]
  })
}

test "a page that only begins as the first does is read" {
  with_servers(() => {
    var gallery = Gallery.unlinked()
    for key in ["vase", "bowl"] {
      add_owners(edit gallery, key, lists_first_again: true)
      gallery.link("people/ada", "made", "objects/{key}")
    }

    expect sentences_for(gallery) == ["The Vase was made by Ada.", "Ada made the Bowl."]
    expect vase_to_bowl(gallery).stdout.lines()[2]
      == "1. The Vase was made by Ada. [objects/vase?page=2]"
  })
}
