// A search goes in rounds: it plans some requests, and then makes them. Any answer may end it, but
// a plan goes over all that's been read. So rounds grow with the search, or a long one would be
// spent on planning.
import web
import ./dossier { Dossier, Request }
import ./fetcher { Fetcher, RequestCount }

// Returns how many pages to plan for. Until there's a chain, a round asks for them all, so at most
// one request in 16 is made after the one that completed it.
pub fn pages_to_plan(known: Dossier) -> Size { 1 + known.answers.size / 16 }

// Past this many links, a plan takes far longer than a request.
const many_links = 10_000

// Returns how many requests a round may make once there's a chain, which took `made_for_chain`.
//
// It plans again after every request, until it has gone on for 256 of them. With many links, rounds
// grow faster, but leave room for a few to be wasted within the tenth more that such a search may
// take.
pub fn requests_to_shorten(
  known: Dossier,
  made: RequestCount,
  made_for_chain: RequestCount,
) -> RequestCount {
  require made_for_chain <= made

  1 + if known.link_count() > many_links { made / 32 } else { (made - made_for_chain) / 256 }
}

// Asks for these pages in order, and starts on none once it has made `most_requests`. That needn't
// be one for each page, since a retry costs one and a server that's been given up on costs none.
pub fn ask(
  edit known: Dossier,
  edit fetcher: Fetcher,
  planned: Set<Request>,
  most_requests: RequestCount,
) {
  proved require every request in planned { known.wants(request) }

  claim (old known).grows_into(known)
  claim web.Http.send.calls.size <= old fetcher.requests_left - fetcher.requests_left
  claim before web.Http.send(_, _, _) { web.Http.send.calls.size < old fetcher.requests_left }
  claim every Fetcher.fetch(_, request) returned _ { planned.has(request) }
  claim has_kept_every_answer()

  left_at_first = fetcher.requests_left
  left_at_last = max(left_at_first - most_requests, 0)
  for request in planned {
    invariant (old known).grows_into(known)
    invariant web.Http.send.calls.size <= left_at_first - fetcher.requests_left
    invariant every later in planned {
      if _rest.has(later) { known.wants(later) }
    }

    if fetcher.requests_left <= left_at_last { break }
    answer = fetcher.fetch(request) else break
    known.add(request, answer)
  }
}

// Each answer that's been fetched was then added to the dossier, under the request that it
// answered.
pub spec fn has_kept_every_answer() -> Bool {
  after Fetcher.fetch(_, request) returned fetched {
    if fetched is some(answer) { Dossier.add(_, request, answer) called }
  }
}
