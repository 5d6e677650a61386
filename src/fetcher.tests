import ./sketch { id }

fn fetcher(allowance: Size) -> Fetcher {
  Fetcher.new(Servers.at("http://museum.example", "http://guild.example"), allowance)
}

fn request(record: Str) -> Request { Request { id: id(record) } }

test "a busy server is tried again after the pause that it asks for, and each try counts" {
  var http = web.FakeHttp {
    replies: [:timed_out, web.reply(429, "", [("retry-after", "4")]), web.reply(404)],
  }

  var pages = fetcher(9)
  began = Clock.monotonic()
  with Http = edit http { expect pages.fetch(request("people/ada")) is some(:missing) }
  expect pages.requests_left == 6 and 4250ms <= Clock.monotonic() - began < 5s
}

// Each has the milliseconds to wait if it's a page's first, second or third try.
fn busy_replies() -> List<(web.SendResult, [Int; 3])> {
  [
    (web.reply(429), [1000, 4000, 750]),
    (web.reply(429, "", [("retry-after", "soon")]), [1000, 4000, 750]),
    (web.reply(429, "", [("retry-after", "0")]), [250, 500, 750]),
    (web.reply(429, "", [("retry-after", "2")]), [2000, 2000, 2000]),
    (web.reply(503), [250, 500, 750]),
    (web.reply(503, "", [("retry-after", "2")]), [2000, 2000, 2000]),
    (:timed_out, [250, 500, 750]),
  ]
}

test "each pause depends on just the reply before it, and on which try that was" {
  var replies = List<web.SendResult>(), due = 0s
  for at in 0..each(1..=3) {
    (reply, pauses) = busy_replies()[each(0..busy_replies().size)]
    replies.push(reply)
    due += Duration.from_ms(pauses[at])
  }

  var http = web.FakeHttp { replies }, pages = fetcher(9)
  began = Clock.monotonic()
  answer = with Http = edit http { pages.fetch(request("people/ada")) }
  expect due <= Clock.monotonic() - began < due + 20ms  // The fake's calls take a moment too.
  expect (answer is some(:missing)) == (replies.size < 3)
  expect http.sent.size == min(replies.size + 1, 3) and pages.requests_left == 9 - http.sent.size
}

test "a page gets three tries, or fewer if the allowance runs out" {
  allowance = each(1..=5)
  var http = web.FakeHttp { replies: List.filled(5, web.reply(503)) }
  var pages = fetcher(allowance)
  due: Answer? = if allowance < 3 { none } else { :failed("the register answered 503") }
  with Http = edit http { expect pages.fetch(request("people/ada")) == due }
  expect http.sent.size == min(allowance, 3) and pages.requests_left == allowance - http.sent.size
}

test "a server is left alone after three failed pages in a row, but the other one isn't" {
  outage = List.filled(6, web.SendResult.timed_out)
  var http = web.FakeHttp {
    replies: outage + [web.reply(404)] + outage + outage[..3] + [web.reply(404)],
  }

  var pages = fetcher(99)
  with Http = edit http {
    for _ in 0..6 { _ = pages.fetch(request("people/ada")) }
    expect pages.fetch(request("workshops/w")) is some(:abandoned)
    expect pages.fetch(request("objects/jug")) is some(:missing)
  }

  expect http.sent.size == 17
}

test "a server that asks for a long pause is left alone" {
  var http = web.FakeHttp { replies: [web.reply(429, "", [("retry-after", "3600")])] }
  var pages = fetcher(99)
  with Http = edit http {
    expect pages.fetch(request("people/ada")) == :failed("the register answered 429")
    expect pages.fetch(request("people/bram")) is some(:abandoned)
  }

  expect http.sent.size == 1
}
