// A few records that are written straight as JSON, so that a test can put anything in them.
import json
import ./fake_museum { Served }
import ./sketch

const names: List<(Text, Text)> = [
  ("objects/vase", "the Vase"),
  ("objects/jug", "the Jug"),
  ("objects/bowl", "the Bowl"),
  ("objects/cup", "the Cup"),
  ("workshops/mill", "the Mill"),
  ("places/york", "York"),
  ("people/ada", "Ada"),
  ("people/bram", "Bram"),
  ("people/cleo", "Cleo"),
]

data Record { members: List<Text>, links: List<Text> = [] }

pub type Gallery {
  records: Map<Text, Record> = Map(),
  replaced: Map<Text, Served> = Map(),
  pub links_per_page: Int? = none,
  pub always_sends_page_1: Bool = false,
}

// Nothing has a link or a lifetime.
pub fn Gallery.unlinked() -> Gallery {
  var gallery = Gallery {}
  for (id, name) in names { gallery.add_record(id, name) }
  gallery
}

pub fn Gallery.add_record(edit self, id: Str, name: Str) {
  @records[id] = Record { members: ["\"id\": \"{id}\", \"name\": \"{name}\""] }
}

// Ada made the Vase in 1790 and the Jug in 1800, and Bram made the Bowl. Nothing has a lifetime.
pub fn Gallery.new() -> Gallery {
  var gallery = Gallery.unlinked()
  gallery.link("people/ada", "made", "objects/vase", "1790")
  gallery.link("people/ada", "made", "objects/jug", "1800")
  gallery.link("people/bram", "made", "objects/bowl")
  gallery
}

// Lists a link at both its ends. Its `years` are as in "1700-1710", or a JSON object.
pub fn Gallery.link(edit self, subject: Str, relation: Str, target: Str, years: Str = "") {
  dates = if years.is_empty() { "" } else { ", \"years\": {as_json(years)}" }
  for (lister, other) in [(subject, target), (target, subject)] {
    @add_entry(lister, "\{\"relation\": \"{relation}\", \"to\": \"{other}\"{dates}}")
  }
}

fn as_json(years: Str) -> Text {
  if years.starts_with("\{") { years } else { json.encode(sketch.years(years)) }
}

// Adds this JSON to one record's links.
pub fn Gallery.add_entry(edit self, id: Str, entry: Str) { @records[id].links.push(entry) }

pub fn Gallery.remove_first_link(edit self, id: Str) { _ = @records[id].links.remove(0) }

// Adds members such as `"began": 1590` to one record.
pub fn Gallery.add_members(edit self, id: Str, members: Str) { @records[id].members.push(members) }

// Has an id answer with something other than a record.
pub fn Gallery.replace(edit self, id: Str, take served: Served) { @replaced[id] = served }

// Has one record's links name another by an old id, which redirects.
pub fn Gallery.use_old_id(edit self, lister: Str, id: Str, old_id: Str) {
  for edit link in @records[lister].links { link = link.replace("\"{id}\"", "\"{old_id}\"") }
  @replace(old_id, Served { status: 301, location: "/{id}" })
}

pub fn Gallery.serve(self, id: Str, page: Int) -> Served? {
  sent = if @always_sends_page_1 { 1 } else { page }
  @replaced.get(id) else Served { status: 200, body: try @body(id, sent) }
}

fn Gallery.body(self, id: Str, page: Int) -> Text? {
  Record { members, links } = try @records.get(id)
  size = @links_per_page else return "\{{members.join(", ")}, \"links\": [{links.join(", ")}]}"
  pages = max(links.size.ceil_div(size), 1)
  listed = links[(page - 1) * size..].first_items(size)
  "\{{members.join(", ")}, \"pages\": {pages}, \"links\": [{listed.join(", ")}]}"
}
