// Both servers, as README.md describes them, holding the records that a test gives them.
import json { Json }
import web
import ./dossier { Answer, Request }
import ./records { Id, Page, Year, Years }
import ./servers { Servers }

pub data Served { status: u16, location: Text = "", body: Text = "" }

data ServedLink { relation: Text, to: Id, years: Years? }

data ServedPage is Json {
  id: Id,
  name: Text,
  began: Year?,
  ended: Year?,
  pages: Int,
  links: List<ServedLink>,
}

fn body_of(page: Page) -> Text {
  links = page.links.map(link => ServedLink {
    relation: link.relation.name,
    to: link.to,
    years: link.years,
  })

  json.encode(ServedPage {
    id: page.id,
    name: page.name,
    began: page.began,
    ended: page.ended,
    pages: page.pages,
    links,
  })
}

// `target` is a path without its first slash, such as "people/ada?page=2".
fn serve(answers: Map<Request, Answer>, target: Str) -> Served {
  (path, page) = target.cut_text("?page=")
  id = records.parse_id(path) else return Served { status: 400 }
  number = (page else "1").to_int() else return Served { status: 400 }
  match answers.get(Request { id, page: number }) else Answer.missing {
    :page(found) => Served { status: 200, body: body_of(found) }
    :moved(to) => Served { status: 301, location: "/{to}" }
    :missing => Served { status: 404 }
    :failed(_) | :abandoned => Served { status: 500 }
  }
}

const address: Url = "http://museum.example"

pub fn both_servers() -> Servers { Servers.at(address, address) }

// One that `hides_redirects` answers an old id with the record itself, if that's one redirect away.
// It's too busy for the requests whose positions in `asked` are in `busy_at`.
pub data FakeMuseum {
  answers: Map<Request, Answer>,
  hides_redirects: Bool = false,
  busy_at: Set<Int> = Set(),
  asked: List<Text> = [],
}

pub FakeMuseum is web.Http {
  forward count_try, send_listed, send_public, new_call, read, write, finish, close, socket_headers
  forward accept_socket, run_socket, receive, send_message, unsent_bytes, wait_until_sent
  forward close_socket, wait_to_retry

  fn send(edit self, url: Url, _via: web.Route, _request: web.Request) -> web.Http.send {
    target = Str(url).trim_prefix("{Str(address)}/")
    is_busy = @busy_at.has(@asked.size)
    @asked.push(target)
    if is_busy { return :ok(web.reply(503)) }

    var served = serve(@answers, target)
    if @hides_redirects and served.status == 301 {
      record = serve(@answers, served.location.trim_prefix("/"))
      if record.status == 200 { served = record }
    }

    Served { status, location, body } = take served
    headers = web.Headers.of([("location", location)])
    :ok(:response(web.Response { status, headers, body: body.into_bytes(), url: Str(url) }))
  }
}
