import ./sketch { id }

fn fetcher(allowance: Size) -> Fetcher {
  Fetcher.new(Servers.at("http://museum.example", "http://guild.example"), allowance)
}

fn request(record: Str) -> Request { Request { id: id(record) } }

test "a busy server is tried again after the pause that it asks for, and each try counts" {
  var http = web.FakeHttp {
    replies: [:timed_out, web.reply(429, "", [("retry-after", "4")]), web.reply(404)],
  }

  var pages = fetcher(9)
  began = Clock.monotonic()
  with Http = edit http { expect pages.fetch(request("people/ada")) is some(:missing) }
  expect pages.requests_left == 6 and 4250ms <= Clock.monotonic() - began < 5s
}

test "a page gets three tries, or fewer if the allowance runs out" {
  allowance = each(1..=5)
  var http = web.FakeHttp { replies: List.filled(5, web.reply(503)) }
  var pages = fetcher(allowance)
  due: Answer? = if allowance < 3 { none } else { :failed("the register answered 503") }
  with Http = edit http { expect pages.fetch(request("people/ada")) == due }
  expect http.sent.size == min(allowance, 3) and pages.requests_left == allowance - http.sent.size
}

test "a server is left alone after three failed pages in a row, but the other one isn't" {
  outage = List.filled(6, web.SendResult.timed_out)
  var http = web.FakeHttp {
    replies: outage + [web.reply(404)] + outage + outage[..3] + [web.reply(404)],
  }

  var pages = fetcher(99)
  with Http = edit http {
    for _ in 0..6 { _ = pages.fetch(request("people/ada")) }
    expect pages.fetch(request("workshops/w")) is some(:abandoned)
    expect pages.fetch(request("objects/jug")) is some(:missing)
  }

  expect http.sent.size == 17
}

test "a server that asks for a long pause is left alone" {
  var http = web.FakeHttp { replies: [web.reply(429, "", [("retry-after", "3600")])] }
  var pages = fetcher(99)
  with Http = edit http {
    expect pages.fetch(request("people/ada")) == :failed("the register answered 429")
    expect pages.fetch(request("people/bram")) is some(:abandoned)
  }

  expect http.sent.size == 1
}
