import ./sketch { fetched, id }

fn openings(known: Dossier) -> List<Text> {
  Listings.of(known).openings.map(each => {
    to = match each.way {
      :unread_id(link) => "{link.to}"
      :unread_page(_) => "any {each.leads_to().name}"
    }

    "{each.relation().name} {to} {each.years.first}-{each.years.last}"
  })
}

test "a link is open until its id is known to stand for a record that's been read" {
  museum = "objects/a: made people/old 1700\npeople/old -> people/ada\npeople/ada"
  expect openings(fetched(museum)).is_empty()

  unread = each("people/old", "people/ada")
  circle = museum.replace("-> people/ada", "-> people/old")
  for known in [fetched(museum, unread), fetched(museum, failed: unread), fetched(circle)] {
    expect openings(known) == ["made people/old 1700-1700"]
  }
}

test "a link that can't be a step isn't open" {
  museum = "people/ada 1650-1720: lived_in places/york, owned objects/a 1721, made objects/z"
  expect openings(fetched(museum)) == ["made objects/z 1650-1720"]
}

test "a page that's unread or unreadable might list anything in its record's lifetime" {
  museum = "objects/a ?-1900: made people/ada 1700\nobjects/a\nobjects/a\npeople/ada"
  expect openings(fetched(museum)).is_empty()

  for known in [fetched(museum, "objects/a?page=3"), fetched(museum, failed: "objects/a?page=2")] {
    expect openings(known) == [
      "made any person {records.all_time.first}-1900",
      "owned any person 1700-1900",
      "kept_in any place 1700-1900",
    ]
  }
}

fn might_list_ada(known: Dossier) -> Bool {
  link = Link { relation: :owned, to: id("people/ada"), years: sketch.years("1700-1710") }
  Listings.of(known).might_list(id("objects/a"), link, id("people/ada"))
}

test "a record might list a link if it does, or has an unread id or page that could" {
  people = "people/ada\npeople/bram\npeople/old -> people/ada"
  for key in ["ada", "old", "unread"] {
    expect might_list_ada(fetched("{people}\nobjects/a: owned people/{key} 1700-1710"))
    for unlike in ["made people/{key} 1700-1710", "owned people/{key} 1700", "owned people/{key}"] {
      expect not might_list_ada(fetched("{people}\nobjects/a: {unlike}"))
    }
  }

  museum = "{people}\nobjects/a: owned people/bram 1700-1710\nobjects/a"
  expect not might_list_ada(fetched(museum))
  expect might_list_ada(fetched(museum, unasked: "objects/a?page=2"))
}
