// Spends the request allowance, tries again where that may help, and gives up on a dead server.
import tasks
import web
import ./dossier { Answer, Request }
import ./records { Server }
import ./servers { Hint, Servers }

const most_tries = 3
const first_pause: Duration = 250ms

// A visitor is waiting, so a server is left alone for the rest of the search once it has asked for
// a longer pause than this, or has used up the tries of this many pages in a row.
const longest_pause: Duration = 10s
const most_failures_in_a_row = 3

pub type RequestCount = Int where it >= 0

pub type Fetcher {
  servers: Servers,
  pub readonly allowance: RequestCount,
  pub readonly requests_left: RequestCount,
  failures_in_a_row: Map<Server, Int> = Map(),
  given_up: Set<Server> = Set(),
}
  claim @requests_left <= @allowance

pub fn Fetcher.new(take servers: Servers, allowance: RequestCount) -> Fetcher {
  Fetcher { servers, allowance, requests_left: allowance }
}

pub fn Fetcher.requests_made(self) -> RequestCount { @allowance - @requests_left }

// Returns none if the allowance runs out while the page is still owed a try.
pub fn Fetcher.fetch(edit self, request: Request) -> Answer? {
  require @requests_left > 0

  // Every try is paid for.
  claim web.Http.send.calls.size <= old @requests_left - @requests_left
  claim before web.Http.send(_, _, _) { web.Http.send.calls.size < old @requests_left }
  claim if result is some(answer) { dossier.fits(request, answer) } else { @requests_left == 0 }

  // The answer is the server's own. It's only made up if that was busy, or had been given up on.
  claim if (old @given_up).has(request.id.kind.server) {
    result is some(:abandoned) and Servers.ask never called
  } else {
    last Servers.ask(_, asked) returned reply and asked == request and match reply {
      :answered(answer) => result == answer
      :busy(..) => result is none | some(:failed(_))
    }
  }

  // A server is only given up on for its own failures.
  claim every each: Server {
    if @given_up.has(each) and not (old @given_up).has(each) {
      each == request.id.kind.server and Servers.ask returned :busy(..)
    }
  }

  server = request.id.kind.server
  if @given_up.has(server) { return :abandoned }

  var tries = 0
  loop {
    @requests_left -= 1
    tries += 1
    match @servers.ask(request) {
      :answered(answer) => {
        @failures_in_a_row[server] = 0
        return answer
      }
      :busy(reason, hint) => {
        pause = pause_after(tries, hint)
        if tries == most_tries { @failures_in_a_row.increment(server) }
        if pause > longest_pause or @failures_in_a_row.get(server) == most_failures_in_a_row {
          @given_up.add(server)
        }

        if @given_up.has(server) { return :failed(reason) }
        if @requests_left == 0 {
          return if tries == most_tries { :failed(reason) } else { none }
        }

        // This comes after the last try too, since the next page may be from the same server.
        if tasks.sleep(pause) is not :woke or tries == most_tries { return :failed(reason) }
      }
    }
  }
}

fn pause_after(tries: Int, hint: Hint) -> Duration {
  match (hint, tries) {
    (:retry_after(wait), _) => max(first_pause * tries, wait)
    (:slow_down, 1) => 1s
    (:slow_down, 2) => 4s
    else => first_pause * tries
  }
}
