// Which links the dates allow, and how their years are told.
import server/scenarios { Peers }
import /src/gallery { Gallery }
import /src/main { with_servers }
import ./answers { found, met_at_the_mill, sentences_for, vase_to_bowl }
import ./services { Services }

with scenarios
with Peers = Services.new()

// ## Years that are left out, 0 or BC

test "a link with only one of its years is for that year alone" {
  with_servers(() => {
    years = each(
      `{"first": 1700, "last": null}`,
      `{"first": 1700}`,
      `{"first": null, "last": 1700}`,
      `{"first": 1700, "last": 0}`,
    )
    expect sentences_for(Gallery.two_makers_at_the_mill(years, "1690-1720")) == [
      "The Vase was made by Ada.",
      "Ada belonged to the Mill in 1700.",
      "Bram belonged to the Mill from 1690 to 1720.",
      "So Ada and Bram were both there in 1700.",
      "Bram made the Bowl.",
    ]
    expect sentences_for(Gallery.two_makers_at_the_mill(years, "1701-1720")) is none
  })
}

test "a link with neither of its years is undated" {
  with_servers(() => {
    years = each(`{"first": 0, "last": 0}`, `{"first": null, "last": null}`, "\{}")
    expect sentences_for(Gallery.two_makers_at_the_mill(years, years)) is none

    var gallery = Gallery.two_makers()
    gallery.link("people/ada", "owned", "objects/bowl", years)
    expect sentences_for(gallery) == ["The Vase was made by Ada.", "Ada owned the Bowl."]
  })
}

test "a 0 for began or ended counts as left out" {
  with_servers(() => {
    var gallery = Gallery.two_makers_at_the_mill()
    expect vase_to_bowl(gallery) == found(met_at_the_mill, 5)

    gallery.add_members("people/ada", each(`"began": 1680, "ended": 0`, `"began": 0, "ended": 0`))
    expect vase_to_bowl(gallery) == found(met_at_the_mill, 5)
    expect ada_and_the_jug(`"began": 1694, "ended": 0`, "owned", 1805) is none
    expect ada_and_the_jug(`"began": 0, "ended": 1750`, "made", 1639) is none
  })
}

test "years before 1 are told as BC" {
  with_servers(() => {
    gallery =
      Gallery.two_makers_at_the_mill(`{"first": -20, "last": 5}`, `{"first": -1, "last": 10}`)
    expect sentences_for(gallery) == [
      "The Vase was made by Ada.",
      "Ada belonged to the Mill from 20 BC to 5.",
      "Bram belonged to the Mill from 1 BC to 10.",
      "So Ada and Bram were both there from 1 BC to 5.",
      "Bram made the Bowl.",
    ]
    expect Peers.requests == 5
  })
}

// ## An object's first making

// Returns the sentences of a chain that goes by Ada to the Jug, and by these to Bram.
fn by_way_of_the_jug(middle: [Text]) -> List<Text> {
  var sentences: List<Text> = ["The Vase was made by Ada in 1790.", "Ada made the Jug in 1800."]
  sentences.extend(middle)
  sentences + ["Bram made the Bowl."]
}

test "an object isn't owned before it's made, unless its began says so" {
  with_servers(() => {
    var gallery = Gallery.two_makers_and_a_jug()
    gallery.link("people/bram", "owned", "objects/jug", "1600-1610")
    expect sentences_for(gallery) is none

    gallery.add_members("objects/jug", "\"began\": {each(1590, -2147483648)}")
    expect sentences_for(gallery)
      == by_way_of_the_jug(["The Jug was owned by Bram from 1600 to 1610."])
  })
}

test "an ownership is cut to the earliest making" {
  with_servers(() => {
    var gallery = Gallery.two_makers_and_a_jug()
    gallery.link("people/bram", "owned", "objects/jug", "1790-1810")
    expect sentences_for(gallery)
      == by_way_of_the_jug(["The Jug was owned by Bram from 1800 to 1810."])

    gallery.link("people/cleo", "made", "objects/jug", "1795-1797")
    expect sentences_for(gallery)
      == by_way_of_the_jug(["The Jug was owned by Bram from 1795 to 1810."])
  })
}

test "an object meets nobody before it's made" {
  with_servers(() => {
    var gallery = Gallery.two_makers_and_a_jug()
    gallery.link("objects/jug", "kept_in", "places/york", "1600-1850")
    var stayed = copy gallery
    gallery.link("people/bram", "lived_in", "places/york", "1760-1799")
    expect sentences_for(gallery) is none

    stayed.link("people/bram", "lived_in", "places/york", "1760-1800")
    expect sentences_for(stayed) == by_way_of_the_jug([
      "The Jug was kept in York from 1800 to 1850.",
      "Bram lived in York from 1760 to 1800.",
      "So the Jug and Bram were both there in 1800.",
    ])
  })
}

test "an undated owner or maker has to have lived to see the first making" {
  with_servers(() => {
    relation = each("owned", "made")
    var gallery = Gallery.two_makers_and_a_jug()
    gallery.link("people/bram", relation, "objects/jug")
    var lived_on = copy gallery
    gallery.add_members("people/bram", `"ended": 1799`)
    expect sentences_for(gallery) is none

    lived_on.add_members("people/bram", `"ended": 1800`)
    expect sentences_for(lived_on) == by_way_of_the_jug(["The Jug was {relation} by Bram."])
  })
}

test "an undated maker wasn't born after the first making" {
  with_servers(() => {
    var gallery = Gallery.two_makers_and_a_jug()
    gallery.link("people/bram", "made", "objects/jug")
    gallery.add_members("people/bram", `"began": 1801`)
    expect sentences_for(gallery) is none
  })
}

test "an earlier making that's listed elsewhere is taken at its word" {
  with_servers(() => {
    var gallery = Gallery.two_makers_and_a_jug()
    gallery.list("people/bram", "made", "objects/jug", "1798")
    expect sentences_for(gallery) == by_way_of_the_jug(["The Jug was made by Bram in 1798."])
  })
}

test "an object that ended before its first making is still read, and can't have been owned" {
  with_servers(() => {
    var gallery = Gallery.two_makers_and_a_jug()
    gallery.link("people/ada", "owned", "objects/jug", "1690")
    gallery.link("people/bram", "owned", "objects/jug")
    gallery.add_members("objects/jug", `"ended": 1700`)
    expect sentences_for(gallery) is none
  })
}

// ## A person with only one date

// Returns the second of the four steps by way of the Jug, which Bram owned, if there's a chain.
fn ada_and_the_jug(life: Str, relation: Str, jug_began: Int, years: Str = "") -> Text? {
  var gallery = Gallery.two_makers()
  gallery.add_members("people/ada", life)
  gallery.add_members("objects/jug", "\"began\": {jug_began}")
  gallery.link("people/ada", relation, "objects/jug", years)
  gallery.link("people/bram", "owned", "objects/jug")
  sentences = try sentences_for(gallery)
  expect sentences.size == 4
  sentences[1]
}

test "someone with only a birth has no undated link more than 110 years after it" {
  with_servers(() => {
    born = `"began": 1694`
    expect ada_and_the_jug(born, "owned", 1950) is none
    expect ada_and_the_jug(born, "owned", 1805) is none
    expect ada_and_the_jug(born, "owned", 1804) == "Ada owned the Jug."
    expect ada_and_the_jug(`"began": 1694, "ended": 1810`, "owned", 1805) == "Ada owned the Jug."
    expect ada_and_the_jug(born, "owned", 1805, "1805-1810")
      == "Ada owned the Jug from 1805 to 1810."
  })
}

test "someone with only a death has no undated link more than 110 years before it" {
  with_servers(() => {
    died = `"ended": 1750`
    expect ada_and_the_jug(died, "made", 1400) is none
    expect ada_and_the_jug(died, "made", 1639) is none
    expect ada_and_the_jug(died, "made", 1640) == "Ada made the Jug."
    expect ada_and_the_jug(died, "owned", 1400) == "Ada owned the Jug."
  })
}

test "the 110 years don't count a year 0, and may run past the last year there is" {
  with_servers(() => {
    expect ada_and_the_jug(`"began": -50`, "owned", 62) is none
    expect ada_and_the_jug(`"began": -50`, "owned", 61) == "Ada owned the Jug."
    expect ada_and_the_jug(`"ended": 110`, "made", -2) is none
    expect ada_and_the_jug(`"ended": 110`, "made", -1) == "Ada made the Jug."
    expect ada_and_the_jug(`"began": -2147483648`, "owned", 1950) is none
    expect ada_and_the_jug(`"began": 2147483640`, "owned", 2147483647) == "Ada owned the Jug."
    expect ada_and_the_jug(`"ended": -2147483640`, "made", -2147483647) == "Ada made the Jug."
  })
}
