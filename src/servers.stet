// Makes one request to the collection server or the register, and says what came of it.
import url
import web
import ./dossier { Answer, Request }
import ./records { Id }

pub type Servers { collection: web.Site, register: web.Site }

pub fn Servers.at(collection: Url, register: Url) -> Servers {
  Servers { collection: web.site(collection), register: web.site(register) }
}

// `busy` is a failure that may pass. `wait` is how long the server asked to be left alone.
pub type Reply = answered(Answer) | busy(reason: Text, wait: Duration?)

pub fn Servers.ask(self, request: Request) -> Reply {
  claim web.Http.send.calls.size <= 1

  site = match request.id.kind.server {
    :collection => @collection
    :register => @register
  }

  // The client mustn't retry, follow redirects or reuse a connection, on which it would send a lost
  // call again. The allowance wouldn't count any of those.
  api = web.Client { site, timeout: 5s, network: web.Network { reuse: :never } }
  outcome = api.send(path_of(request), web.Request { headers: [("accept", "application/json")] })
  match outcome {
    :response(response) => interpret(site, request, response, Clock.now())
    :too_large(_, _) | :invalid(_) => :answered(:failed(outcome.describe()))
    :truncated(_, _) | :not_sent(_) | :lost(_) | :timed_out | :canceled(_) => {
      :busy(outcome.describe(), none)
    }
  }
}

fn path_of(request: Request) -> Url {
  record: Url = "/{request.id.kind.folder}/{request.id.key}"
  if request.page == 1 { record } else { "{record}?page={request.page}" }
}

fn interpret(site: web.Site, request: Request, response: web.Response, now: Moment) -> Reply {
  complaint = "{request.id.kind.server.title} answered {response.status}"
  match response.status {
    200 => :answered(read_page(request, response.body))
    301 | 302 | 303 | 307 | 308 => :answered(redirect(request, location(site, response)))
    404 | 410 => :answered(:missing)
    429 | 502 | 503 | 504 => :busy(complaint, response.retry_after(now))
    else => :answered(:failed(complaint))
  }
}

// A server may send a record under an old id without redirecting. That counts as a redirect too, or
// one person could pass for two.
fn read_page(request: Request, body: [u8]) -> Answer {
  page = records.parse_page(body) catch e { return :failed("it isn't a valid record: {e.reason}") }
  if page.id == request.id { :page(page) } else { redirect(request, page.id) }
}

fn location(site: web.Site, response: web.Response) -> Id? {
  address = try url.resolve(response.url, try response.header("location"))
  path = try site.path_to(address)
  records.parse_id(try Str(path).strip_prefix("/"))
}

fn redirect(request: Request, target: Id?) -> Answer {
  if request.page > 1 { return :failed("the record moved while it was being read") }
  if target is some(id) and id.kind == request.id.kind { return :moved(id) }
  :failed("it redirects to something other than this server's {request.id.kind.folder}")
}
