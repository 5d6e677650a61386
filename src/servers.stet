// Makes one request to the collection server or the register, and says what came of it.
import url
import web
import ./dossier { Answer, Request }
import ./parsing
import ./records { Id }

pub type Servers { collection: web.Client, register: web.Client }
  claim @collection.retry is none and @register.retry is none

pub fn Servers.at(collection: Url, register: Url) -> Servers {
  Servers { collection: client_for(collection), register: client_for(register) }
}

// The client mustn't retry, follow redirects or reuse a connection, on which it would send a lost
// call again. The allowance wouldn't count any of those.
fn client_for(address: Url) -> web.Client {
  web.Client {
    site: web.site(address),
    timeout: 5s,
    headers: [("accept", "application/json")],
    network: web.Network { reuse: :never },
  }
}

// `busy` is a failure that may pass.
pub type Reply = answered(Answer) | busy(reason: Text, hint: Hint)

// What a busy server said about when to come back. `slow_down` is a 429 with no usable Retry-After.
pub type Hint = retry_after(Duration) | slow_down | no_hint

pub fn Servers.ask(self, request: Request) -> Reply {
  claim web.Http.send.calls.size <= 1
  claim if result is :answered(answer) { dossier.fits(request, answer) }
  claim last web.Client.send(_, path, _) returned outcome
    and path == path_of(request)
    and match outcome {
      :response(response) => is_true_to_response(result, request, response)
      else => result is :answered(:failed(_)) | :busy(..)
    }

  api = match request.id.kind.server {
    :collection => @collection
    :register => @register
  }

  outcome = api.send(path_of(request), web.Request {})
  match outcome {
    :response(response) => interpret(request, response, Clock.now())
    :too_large(_, _) => :answered(:failed("the reply is too large"))
    :invalid(_) => :answered(:failed(outcome.describe()))
    :truncated(_, _) | :not_sent(_) | :lost(_) | :timed_out | :canceled(_) => {
      :busy(outcome.describe(), :no_hint)
    }
  }
}

fn path_of(request: Request) -> Url {
  record: Url = "/{request.id.kind.folder}/{request.id.key}"
  if request.page == 1 { record } else { "{record}?page={request.page}" }
}

fn interpret(request: Request, response: web.Response, now: Moment) -> Reply {
  claim is_true_to_response(result, request, response)
  claim if result is :answered(answer) { dossier.fits(request, answer) }

  complaint = "{request.id.kind.server.title} answered {response.status}"
  match response.status {
    200 => :answered(read_page(request, response.body))
    301 | 302 | 303 | 307 | 308 => :answered(redirect(request, location(response)))
    404 | 410 => :answered(:missing)
    429 | 502 | 503 | 504 => :busy(complaint, hint_in(response, now))
    else => :answered(:failed(complaint))
  }
}

fn hint_in(response: web.Response, now: Moment) -> Hint {
  if response.retry_after(now) is some(wait) { return :retry_after(wait) }
  if response.status == 429 { :slow_down } else { :no_hint }
}

// A server may send a record under an old id without redirecting. That counts as a redirect too, or
// one person could pass for two.
fn read_page(request: Request, body: [u8]) -> Answer {
  page = parsing.parse_page(body) catch e { return :failed("it isn't a valid record: {e.reason}") }
  if page.id == request.id { :page(page) } else { redirect(request, page.id) }
}

// Returns the record that a redirect names, unless it's anywhere but on the same server.
fn location(response: web.Response) -> Id? {
  base = try url.resolve(response.url, "../")
  address = try url.resolve(response.url, try response.header("location"))
  (server, target) = (try url.parse(base), try url.parse(address))
  if origin(target) != origin(server) { return none }

  (server_path, path) = (try server.path.percent_decode(), try target.path.percent_decode())
  records.parse_id(try path.strip_prefix(server_path))
}

// Returns the scheme, host and port, each in its one spelling.
fn origin(address: url.Parts) -> (Text?, Text?, u16) {
  scheme = address.normalized_scheme()
  default_port: u16 = if scheme == "https" { 443 } else { 80 }
  (scheme, address.normalized_host(), address.port else default_port)
}

fn redirect(request: Request, target: Id?) -> Answer {
  if request.page > 1 { return :failed("the record moved while it was being read") }
  if target is some(id) and id.kind == request.id.kind { return :moved(id) }
  :failed("it redirects to something other than this server's {request.id.kind.folder}")
}

// A record is missing just when its server says so. A page is the one that was sent, and a good one
// is never thrown away. A redirect goes where the server said.
spec fn is_true_to_response(reply: Reply, request: Request, response: web.Response) -> Bool {
  if response.status == 200 and parsing.parse_page(response.body) returns sent {
    if sent.id == request.id { return reply is :answered(:page(page)) and page == sent }
    return is_redirect_to(reply, request, sent.id)
  }

  if response.status is 301 | 302 | 303 | 307 | 308 and location(response) is some(target) {
    return is_redirect_to(reply, request, target)
  }

  if response.status is 404 | 410 {
    reply is :answered(:missing)
  } else {
    reply is :answered(:failed(_)) | :busy(..)
  }
}

spec fn is_redirect_to(reply: Reply, request: Request, target: Id) -> Bool {
  if request.page > 1 or target.kind != request.id.kind { return reply is :answered(:failed(_)) }
  reply is :answered(:moved(to)) and to == target
}
