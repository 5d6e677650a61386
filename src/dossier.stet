// Everything that the servers have answered so far. It's kept as they gave it, except that a repeat
// of a record's first page is kept as a failure.
part proofs/dossier

import ./dates { Lifetime }
import ./records { Id, Link, Page, PageNumber }

pub data Request { id: Id, page: PageNumber = 1 }

pub Request is Shown {
  fn text(self) -> Text {
    if @page == 1 { "{@id}" } else { "{@id}?page={@page}" }
  }
}

pub type Answer =
  | page(Page)
  | moved(Id)
  | missing
  | failed(reason: Text)
  | abandoned  // It wasn't sent, as its server had stopped answering.

// A record, or a page of one, that was asked for and couldn't be read.
pub data Gap { request: Request, reason: Text }

pub type Dossier { pub readonly answers: Map<Request, Answer> }
  claim every request, answer in @answers { fits(request, answer) }
  claim every request, _ in @answers { is_promised(@answers, request) }
  claim every request, answer in @answers { not repeats_page_1(@answers, request, answer) }

// A page is kept only under its own id, or one person could pass for two. A redirect moves a whole
// record, to another of the same kind.
pub spec fn fits(request: Request, answer: Answer) -> Bool {
  match answer {
    :page(page) => page.id == request.id and page.has_sensible_links()
    :moved(to) => request.page == 1 and to.kind == request.id.kind
    :missing | :failed(_) | :abandoned => true
  }
}

// A record's later page is only known of because an earlier one counted it.
spec fn is_promised(answers: Map<Request, Answer>, request: Request) -> Bool {
  request.page == 1
    or (pages_counted(answers, request.id, 1) > 0 and any earlier in 1..request.page {
      pages_counted(answers, request.id, earlier) >= request.page
    })
}

spec fn pages_counted(answers: Map<Request, Answer>, id: Id, number: PageNumber) -> Int {
  if answers.get(Request { id, page: number }) is some(:page(page)) { page.pages } else { 0 }
}

// A server that ignores `?page=` sends the first page again. That mustn't count as read, since the
// page that was asked for might list anything.
spec fn repeats_page_1(answers: Map<Request, Answer>, request: Request, answer: Answer) -> Bool {
  request.page > 1
    and answer is :page(page)
    and page.links.size > 0
    and answers.get(Request { id: request.id }) is some(:page(first))
    and page.links == first.links
}

// Nothing is asked for twice, so no answer is ever replaced.
pub spec fn Dossier.wants(self, request: Request) -> Bool {
  not @answers.has(request) and is_promised(@answers, request)
}

pub fn Dossier.new() -> Dossier { Dossier { answers: Map() } }

pub fn Dossier.add(edit self, take request: Request, take answer: Answer) {
  proved require @wants(request) and fits(request, answer)

  claim @answers.size == old @answers.size + 1
  claim if repeats_page_1(old @answers, old request, old answer) {
    @answers.get(old request) is some(:failed(_))
  } else {
    @answers.get(old request) == old answer
  }

  claim every other: Request {
    other == old request or @answers.get(other) == (old @answers).get(other)
  }

  claim every other: Request {
    if other != old request and (old self).wants(other) { @wants(other) }
  }

  is_repeat = request.page > 1
    and answer is :page(page)
    and not page.links.is_empty()
    and @page(Request { id: request.id })?.links == page.links

  spec before = @answers
  @answers[request] = if is_repeat { :failed("it repeats page 1") } else { answer }
  prove every other: Request {
    if is_promised(before, other) { is_promised(@answers, other) }
  }
}

// `later` has all its pages and redirects, and at least as many answers. It may have anything in
// place of a failure.
pub spec fn Dossier.grows_into(self, later: Dossier) -> Bool {
  @answers.size <= later.answers.size and every request, answer in @answers {
    if answer is :page(_) | :moved(_) { later.answers.get(request) == answer }
  }
}

pub fn Dossier.page(self, request: Request) -> read Page? {
  from self

  :page(page) = try @answers.get(request) else return none
  page
}

// A record that hasn't been read might have existed at any time.
pub fn Dossier.lifetime_of(self, id: Id) -> Lifetime {
  if @page(Request { id }) is some(page) { Lifetime.from_page(page) } else { Lifetime {} }
}

pub spec fn Dossier.has_read(self, id: Id) -> Bool {
  @answers.get(Request { id }) is some(:page(_))
}

// Returns how many links of known relations have been read, on all pages together.
pub fn Dossier.link_count(self) -> Int {
  var count = 0
  for _, answer in @answers {
    if answer is :page(page) { count += page.links.size }
  }

  count
}

// Returns the records whose first pages show them to be huge, apart from these two.
pub fn Dossier.huge_records_except(self, start: Id, goal: Id) -> Set<Id> {
  claim every id: Id {
    result.has(id) == (@shows_huge(id) and id != start and id != goal)
  }

  var huge = Set<Id>()
  for request, answer in @answers {
    invariant every id: Id {
      huge.has(id)
        == (@shows_huge(id) and id != start and id != goal and not _rest.has(Request { id }))
    }

    if request.page > 1 or request.id == start or request.id == goal { continue }
    if answer is :page(page) and page.is_huge() { huge.add(request.id) }
  }

  huge
}

pub spec fn Dossier.shows_huge(self, id: Id) -> Bool {
  @answers.get(Request { id }) is some(:page(page)) and page.is_huge()
}

// ## Redirects

// Returns the id at the end of the known redirects from `id`, which may not have been fetched yet.
// Returns none if they go round in a circle.
pub fn Dossier.resolve(self, id: Id) -> Id? {
  claim if result is some(end) { @leads_to(id, end) and end.kind == id.kind }
  claim every end: Id {
    if @leads_to(id, end) { result == end }
  }

  claim if result is none { @goes_in_a_circle(id) }
  claim @has_moved(id) or result == id

  // A circle comes back to `mark`, which moves up each time that the hops double (Brent's method).
  var current = id, mark = id, marked_at = 0
  for hops in 0..=@answers.size {
    invariant current == @after_redirects(id, hops) and current.kind == id.kind
    invariant 0 <= marked_at <= hops and mark == @after_redirects(id, marked_at)

    // Every id so far has redirected, which is why coming back to one makes a circle.
    invariant every earlier in 0..hops { @has_moved(@after_redirects(id, earlier)) }

    if hops > marked_at and current == mark {
      proof circle_has_no_end(self, id, marked_at, hops, @answers.size)
      return none
    }

    if hops >= 2 * marked_at {
      mark = current
      marked_at = hops
    }

    some(:moved(next)) = @answers.get(Request { id: current }) else {
      prove every end: Id {
        if @leads_to(id, end) { end == current }
      } by {
        leads_to_one(self, id, end, current)
      }

      return current
    }

    current = next
  }

  proof too_many_hops_make_a_circle(self, id)
  none
}

// Returns the record that `id` stands for, if that has been read. Any other id might still turn out
// to be an old one, for any record of its kind.
pub fn Dossier.record_for(self, id: Id) -> Id? {
  end = try @resolve(id)
  if @page(Request { id: end }) is none { none } else { end }
}

pub spec fn Dossier.leads_to(self, id: Id, end: Id) -> Bool {
  @answers.get(Request { id: end }) is not some(:moved(_))
    and any hops in 0..=@answers.size { @after_redirects(id, hops) == end }
}

// Its redirects come back to an id that they've already been through.
pub spec fn Dossier.goes_in_a_circle(self, id: Id) -> Bool {
  any hops in 0..=@answers.size {
    @has_moved(@after_redirects(id, hops))
      and any earlier in 0..hops { @after_redirects(id, earlier) == @after_redirects(id, hops) }
  }
}

spec fn Dossier.has_moved(self, id: Id) -> Bool { @answers.get(Request { id }) is some(:moved(_)) }

spec fn Dossier.after_redirects(self, id: Id, hops: Int) -> Id {
  if hops <= 0 { return id }
  previous = @after_redirects(id, hops - 1)
  if @answers.get(Request { id: previous }) is some(:moved(next)) { next } else { previous }
}

// ## What's left to read

// Whether every page of this record has been read, so that it lists nothing else.
pub fn Dossier.has_read_all_of(self, id: Id) -> Bool {
  claim result == @has_every_page(id)

  var number: PageNumber = 1, last: PageNumber = 1
  while number <= last {
    invariant every n in 1..number { 0 < pages_counted(@answers, id, n) <= last }
    invariant last == 1 or any earlier in 1..number { pages_counted(@answers, id, earlier) == last }

    page = @page(Request { id, page: number }) else return false
    last = max(last, page.pages)
    number += 1
  }

  prove every request, _ in @answers {
    if request.id == id { request.page <= last }
  } by {
    is_within_the_count(self, request, last)
  }

  true
}

pub spec fn Dossier.has_every_page(self, id: Id) -> Bool {
  @has_read(id) and every request, answer in @answers {
    if request.id == id and answer is :page(page) {
      every number in 1..=page.pages { pages_counted(@answers, id, number) > 0 }
    }
  }
}

// A page of `record` has a link to `other`, under any of its ids, with this one's relation and
// years.
pub spec fn Dossier.lists(self, record: Id, link: Link, other: Id) -> Bool {
  any source, _ in @answers { source.id == record and @page_lists(source, link, other) }
}

pub spec fn Dossier.page_lists(self, source: Request, link: Link, other: Id) -> Bool {
  @answers.get(source) is some(:page(page))
    and any each in page.links { each.is_like(link) and @leads_to(each.to, other) }
}

// Returns the first `count` pages of a record that haven't been asked for. A record may grow while
// it's read, so any of its pages can say that there are more.
//
// The pages after an abandoned one aren't wanted. They'd use none of the allowance, so nothing
// would end the search of a record that claims to be endless.
pub fn Dossier.unread_pages(self, id: Id, count: Size) -> List<Request> {
  claim every request in result { @wants(request) and request.id == id }
  claim if count > 0 and result.is_empty() { @has_no_page_to_ask_for(id) }

  var unread = List<Request>(), number: PageNumber = 1, last: PageNumber = 1
  while number <= last and unread.size < count {
    invariant if unread.is_empty() {
      every n in 1..number { @answers.has(Request { id, page: n }) }
    }

    invariant every n in 1..number { pages_counted(@answers, id, n) <= last }
    invariant last == 1
      or (pages_counted(@answers, id, 1) > 0
        and any earlier in 1..number { pages_counted(@answers, id, earlier) == last })

    request = Request { id, page: number }
    match @answers.get(request) {
      none => unread.push(request)
      some(:page(page)) => last = max(last, page.pages)
      some(:abandoned) => return unread
      some(_) => {}
    }

    number += 1
  }

  prove if number > last {
    every request, _ in @answers {
      if request.id == id { request.page <= last }
    }
  } by {
    prove every request, _ in @answers {
      if request.id == id { request.page <= last }
    } by {
      is_within_the_count(self, request, last)
    }
  }

  unread
}

pub spec fn Dossier.has_no_page_to_ask_for(self, id: Id) -> Bool {
  @has_abandoned(id) or (@has_asked_for(id) and @has_asked_for_all_pages(id))
}

spec fn Dossier.has_asked_for_all_pages(self, id: Id) -> Bool {
  every request, answer in @answers {
    if request.id == id and answer is :page(page) { @has_asked_for_pages(id, page.pages) }
  }
}

// Returns the first `count` requests that an answer points to, and that haven't been made. The
// records that are `left_out` point to nothing.
pub fn Dossier.loose_ends(self, count: Size, left_out: Set<Id> = Set()) -> List<Request> {
  claim every request in result { @wants(request) }
  claim every request in result { request.page == 1 or not left_out.has(request.id) }
  claim if count > 0 and result.is_empty() { @has_no_loose_ends(left_out) }

  var unread = Set<Request>()
  for request, answer in @answers {
    invariant every each in unread { @wants(each) }
    invariant every each in unread { each.page == 1 or not left_out.has(each.id) }
    invariant if unread.is_empty() {
      every done, its_answer in @answers {
        if not _rest.has(done) and not left_out.has(done.id) { @has_followed(done, its_answer) }
      }
    }

    if unread.size >= count { break }
    if left_out.has(request.id) { continue }
    match answer {
      :page(page) => {
        if request.page == 1 { unread.extend(@unread_pages(request.id, count)) }
        spec was_empty = unread.is_empty()
        for at, link in page.links {
          invariant every each in unread { @wants(each) }
          invariant every each in unread { each.page == 1 or not left_out.has(each.id) }
          invariant if unread.is_empty() {
            was_empty and every i in 0..at { @has_asked_for(page.links[i].to) }
          }

          if not @has_asked_for(link.to) { unread.add(Request { id: link.to }) }
        }
      }
      :moved(to) => if not @has_asked_for(to) { unread.add(Request { id: to }) }
      :missing | :failed(_) | :abandoned => {}
    }
  }

  copy unread.keys().first_items(count)
}

spec fn Dossier.has_followed(self, request: Request, answer: Answer) -> Bool {
  match answer {
    :page(page) => (every link in page.links { @answers.has(Request { id: link.to }) })
      and (request.page > 1 or @has_abandoned(request.id) or @has_asked_for_all_pages(request.id))
    :moved(to) => @answers.has(Request { id: to })
    :missing | :failed(_) | :abandoned => true
  }
}

pub fn Dossier.has_asked_for(self, id: Id) -> Bool { @answers.has(Request { id }) }

// Every link, redirect and page that an answer points to has been asked for, whatever came of it.
pub spec fn Dossier.has_no_loose_ends(self, left_out: Set<Id>) -> Bool {
  every request, answer in @answers { left_out.has(request.id) or @has_followed(request, answer) }
}

spec fn Dossier.has_asked_for_pages(self, id: Id, last: PageNumber) -> Bool {
  every page in 1..=last { @answers.has(Request { id, page }) }
}

spec fn Dossier.has_abandoned(self, id: Id) -> Bool {
  any request, answer in @answers { request.id == id and answer is :abandoned }
}

// ## What couldn't be read

pub fn Dossier.gaps(self) -> List<Gap> {
  claim every gap in result { @is_gap(gap.request) }
  claim every request, _ in @answers {
    if @is_gap(request) {
      any gap in result { gap.request == request }
    }
  }

  claim result.is_empty() == not @has_gap()

  var gaps = List<Gap>()
  for request, answer in @answers {
    match answer {
      :page(_) => {}
      :moved(_) => if @resolve(request.id) is none {
        gaps.push(Gap { request, reason: "its redirects go round in a circle" })
      }
      :missing => gaps.push(Gap { request, reason: "there's no such record" })
      :failed(reason) => gaps.push(Gap { request, reason })
      :abandoned => {
        gaps.push(Gap { request, reason: "{request.id.kind.server.title} had stopped answering" })
      }
    }
  }

  gaps
}

pub spec fn Dossier.has_gap(self) -> Bool {
  any request, _ in @answers { @is_gap(request) }
}

pub spec fn Dossier.is_gap(self, request: Request) -> Bool {
  match @answers.get(request) {
    none | some(:page(_)) => false
    some(:moved(_)) => @resolve(request.id) is none
    some(:missing | :failed(_) | :abandoned) => true
  }
}

// Every request was answered with a page or a redirect, and every page, link and redirect was
// followed to an end. Only then can a missing chain mean that there is none.
pub spec fn Dossier.leaves_nothing_unread(self) -> Bool {
  every request, answer in @answers {
    match answer {
      :page(page) => (every link in page.links { @answers.has(Request { id: link.to }) })
        and @has_asked_for_pages(request.id, page.pages)
      :moved(to) => @answers.has(Request { id: to }) and @resolve(request.id) is not none
      :missing | :failed(_) | :abandoned => false
    }
  }
}
