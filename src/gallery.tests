// A few records that are written straight as JSON, so that a test can put anything in them.
import json
import ./fake_museum { Served }
import ./sketch

const names: List<(Text, Text)> = [
  ("objects/vase", "the Vase"),
  ("objects/jug", "the Jug"),
  ("objects/bowl", "the Bowl"),
  ("objects/cup", "the Cup"),
  ("workshops/mill", "the Mill"),
  ("places/york", "York"),
  ("people/ada", "Ada"),
  ("people/bram", "Bram"),
  ("people/cleo", "Cleo"),
]

data Record { members: List<Text>, links: List<Text> = [] }

pub type Gallery {
  records: Map<Text, Record> = Map(),
  replaced: Map<Text, Served> = Map(),
  pub links_per_page: Int? = none,
  pub always_sends_page_1: Bool = false,
}

pub fn Gallery.empty() -> Gallery { Gallery {} }

// It has the records in `names`, none of which has a link or a lifetime.
pub fn Gallery.unlinked() -> Gallery {
  var gallery = Gallery.empty()
  for (id, name) in names { gallery.add_record(id, name) }
  gallery
}

// Ada made the Vase and Bram made the Bowl, with no years unless they're given.
pub fn Gallery.two_makers(vase_made: Str = "") -> Gallery {
  var gallery = Gallery.unlinked()
  gallery.link("people/ada", "made", "objects/vase", vase_made)
  gallery.link("people/bram", "made", "objects/bowl")
  gallery
}

// The two makers, of whom Ada made the Vase in 1790, and then the Jug in 1800.
pub fn Gallery.two_makers_and_a_jug() -> Gallery {
  var gallery = Gallery.two_makers(vase_made: "1790")
  gallery.link("people/ada", "made", "objects/jug", "1800")
  gallery
}

// The two makers, who belonged to the Mill in these years.
pub fn Gallery.two_makers_at_the_mill(ada: Str = "1700-1710", bram: Str = "1705-1720") -> Gallery {
  var gallery = Gallery.two_makers()
  gallery.link("people/ada", "belonged_to", "workshops/mill", ada)
  gallery.link("people/bram", "belonged_to", "workshops/mill", bram)
  gallery
}

pub fn Gallery.add_record(edit self, id: Str, name: Str) {
  @records[id] = Record { members: ["\"id\": \"{id}\", \"name\": \"{name}\""] }
}

// Lists a link at both its ends.
pub fn Gallery.link(edit self, subject: Str, relation: Str, target: Str, years: Str = "") {
  @list(subject, relation, target, years)
  @list(target, relation, subject, years)
}

// Lists a link at one end only. Its `years` are as in "1700-1710", or a JSON object.
pub fn Gallery.list(edit self, lister: Str, relation: Str, other: Str, years: Str = "") {
  dates = if years.is_empty() { "" } else { ", \"years\": {as_json(years)}" }
  @add_entry(lister, "\{\"relation\": \"{relation}\", \"to\": \"{other}\"{dates}}")
}

// Adds records whose ids are `stem` and a number, each of which is linked to `hub`.
pub fn Gallery.add_crowd(
  edit self,
  count: Size,
  stem: Str,
  relation: Str,
  hub: Str,
  years: Str = "",
) {
  for i in 0..count {
    @add_record("{stem}{i}", "Other")
    @link("{stem}{i}", relation, hub, years)
  }
}

fn as_json(years: Str) -> Text {
  if years.starts_with("\{") { years } else { json.encode(sketch.years(years)) }
}

// Adds this JSON to one record's links.
pub fn Gallery.add_entry(edit self, id: Str, entry: Str) { @records[id].links.push(entry) }

pub fn Gallery.remove_first_link(edit self, id: Str) { _ = @records[id].links.remove(0) }

// Adds members such as `"began": 1590` to one record.
pub fn Gallery.add_members(edit self, id: Str, members: Str) { @records[id].members.push(members) }

// Has an id answer with something other than a record.
pub fn Gallery.replace(edit self, id: Str, take served: Served) { @replaced[id] = served }

pub fn Gallery.redirect(edit self, old_id: Str, id: Str) {
  @replace(old_id, Served { status: 301, location: "/{id}" })
}

// Has one record's links name another by an old id, which redirects.
pub fn Gallery.use_old_id(edit self, lister: Str, id: Str, old_id: Str) {
  for edit link in @records[lister].links { link = link.replace("\"{id}\"", "\"{old_id}\"") }
  @redirect(old_id, id)
}

pub fn Gallery.serve(self, id: Str, page: Int) -> Served {
  if @replaced.get(id) is some(served) { return served }
  body = @body(id, if @always_sends_page_1 { 1 } else { page }) else return Served { status: 404 }
  Served { status: 200, body }
}

fn Gallery.body(self, id: Str, page: Int) -> Text? {
  Record { members, links } = try @records.get(id)
  size = @links_per_page else return "\{{members.join(", ")}, \"links\": [{links.join(", ")}]}"
  pages = max(links.size.ceil_div(size), 1)
  listed = links[(page - 1) * size..].first_items(size)
  "\{{members.join(", ")}, \"pages\": {pages}, \"links\": [{listed.join(", ")}]}"
}
