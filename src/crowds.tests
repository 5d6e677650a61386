// Many links at once, in the form that sketch.tests reads.

// Joins `count` copies of `pattern`, in each of which # stands for its number, from 0.
pub fn crowd(count: Size, pattern: Str, separator: Str = ", ") -> Text {
  List.filled_by(count, i => pattern.replace("#", "{i}")).join(separator)
}

// Returns an object's links to owners whose keys begin with `key`.
pub fn owners(key: Str, count: Size) -> Text { crowd(count, "owned people/{key}#") }

// Returns the lines for a place. It lists the link `first`, then its residents, whose keys begin
// with its own, and then the link `last`. They're all on one page, unless there's a `page_size`.
pub fn city(
  key: Str,
  residents: Size,
  years: Str = "1700",
  first: Str = "",
  last: Str = "",
  page_size: Size? = none,
) -> Text {
  listed = "{first},{crowd(residents, "lived_in people/{key}# {years}")},{last}"
  links = listed.split(',').filter(link => not link.is_blank())
  links.chunks(page_size else links.size).map(page => "places/{key}: {page.join(",")}").join("\n")
}
