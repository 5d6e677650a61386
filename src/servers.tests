import random
import ./sketch { id }

// Returns what comes of this reply, and the address that was called.
fn asked(record: Str, reply: web.SendResult, page: Int = 1) -> (Reply, Text) {
  var http = web.FakeHttp { replies: [reply] }
  servers = Servers.at("http://museum.example", "http://guild.example/v1")
  outcome = with Http = edit http { servers.ask(Request { id: id(record), page }) }
  expect http.sent.size == 1
  (outcome, http.sent[0].url)
}

fn with_header(status: u16, name: Str, value: Str) -> web.SendResult {
  :response(web.Response {
    status,
    headers: web.Headers.of([(name, value)]),
    url: "http://guild.example/v1/people/old",
  })
}

const ada = `{"id": "people/ada", "name": "Ada", "links": []}`

test "each kind of record is asked of its own server" {
  expect asked("objects/jug", web.reply(404)).1 == "http://museum.example/objects/jug"
  expect asked("places/york", web.reply(404), 3).1 == "http://museum.example/places/york?page=3"
  expect asked("people/ada", web.reply(404)).1 == "http://guild.example/v1/people/ada"
  expect asked("workshops/w", web.reply(404)).1 == "http://guild.example/v1/workshops/w"
}

test "a reply is a page, a missing record, a failure, or worth another try" {
  expect asked("people/ada", web.reply(200, ada)).0 is :answered(:page(_))
  expect asked("people/ada", web.reply(410)).0 is :answered(:missing)
  expect asked("people/ada", web.reply(200, "<html>")).0 is :answered(:failed(_))
  expect asked("people/ada", web.reply(500, ada)).0 is :answered(:failed(_))
  expect asked("people/ada", :timed_out).0 is :busy(_, :no_hint)
  expect asked("people/ada", with_header(429, "retry-after", "2")).0
    == :busy("the register answered 429", :retry_after(2s))
}

test "a redirect names another record, and so does a record that has another id" {
  target = each("ada", "/v1/people/ada", "http://guild.example/v1/people/ada")
  moved = Reply.answered(:moved(id("people/ada")))
  expect asked("people/old", with_header(301, "location", target)).0 == moved
  expect asked("people/old", web.reply(200, ada)).0 == moved
}

test "a redirect on the same server is followed however its address is spelled" {
  target = each(
    "http://guild.example:80/v1/people/ada",
    "HTTP://Guild.Example/v1/people/ada",
    "/v1/people/ada#life",
    "/v1/people/ada?from=old#life",
    "/v1/people/%61da",
  )
  expect asked("people/old", with_header(301, "location", target)).0
    == :answered(:moved(id("people/ada")))
}

// Returns one of the ways to write a record's address that RFC 3986 takes to be the same.
fn spelled(edit rng: random.Rng, scheme: Str, key: Str) -> Text {
  var address = "{scheme}://guild.example"
  if rng.below(2) == 0 { address = address.upper_ascii() }
  if rng.below(2) == 0 {
    address.add(if scheme == "http" { ":80" } else { ":443" })
  }

  for byte in "/~v1/people/{key}".bytes {
    is_escaped = byte != '/' and rng.below(8) == 0
    address.add(if is_escaped { "%{Int(byte).hex(2)}" } else { "{Char(byte)}" })
  }

  address + ["", "?a=b/c", "#top", "?a#b?c"][rng.below(4)]
}

test "only the record and its server count in a redirect, and not their spelling" (seed: u64) {
  var rng = random.new(seed)
  (scheme, target_scheme) = (each("http", "https"), each("http", "https"))
  headers = web.Headers.of([("location", spelled(edit rng, target_scheme, "a_b-1.2"))])
  called = spelled(edit rng, scheme, "old")
  due: Id? = if target_scheme == scheme { id("people/a_b-1.2") } else { none }
  expect location(web.Response { status: 301, headers, url: called }) == due
}

test "a redirect can't leave the server, change the kind of record or split a record" {
  target = each(
    "http://other.example/v1/people/ada",
    "http://guild.example:81/v1/people/ada",
    "https://guild.example/v1/people/ada",
    "/people/ada",
    "/v1people/ada",
    "/v1/people/%2e%2e%2fada",
    "../workshops/w",
    "/login",
  )
  expect asked("people/old", with_header(302, "location", target)).0 is :answered(:failed(_))
  expect asked("people/old", web.reply(302)).0 is :answered(:failed(_))
  expect asked("workshops/w", web.reply(200, ada)).0 is :answered(:failed(_))
  expect asked("people/old", web.reply(200, ada), 2).0 is :answered(:failed(_))
}
