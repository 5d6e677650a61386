// What a visitor asked, and which chains count as an answer.
part proofs/questions

import ./chain { Step }
import ./dossier { Dossier, Request }
import ./records { Id }
import ./routes { Graph }

// `first` and `second` are the ids that were given, which may be old ones.
pub data Question { first: Id, second: Id, wants_shortest: Bool = false, skips_huge: Bool = false }
  where first.kind is :object and second.kind is :object

// The chains that a search is looking for. `start` and `goal` are the two objects' ids after any
// redirects.
pub type Scope { pub readonly start: Id, pub readonly goal: Id, pub readonly skips_huge: Bool }
  claim @start.kind is :object and @goal.kind is :object

pub fn Scope.new(start: Id, goal: Id, skips_huge: Bool) -> Scope {
  proved require start.kind is :object and goal.kind is :object

  claim result.start == start and result.goal == goal and result.skips_huge == skips_huge

  Scope { start, goal, skips_huge }
}

// Returns the records that these chains may not pass through, as far as they're known.
pub fn Scope.left_out(self, known: Dossier) -> Set<Id> {
  claim every id: Id {
    result.has(id) == (@skips_huge and known.shows_huge(id) and id != @start and id != @goal)
  }

  if @skips_huge { known.huge_records_except(@start, @goal) } else { Set() }
}

// Returns the scope that leaves nothing out.
pub fn Scope.with_huge(self) -> Scope {
  claim result.start == @start and result.goal == @goal and not result.skips_huge

  Scope { ..self, skips_huge: false }
}

// Returns the graph of what's been read, and the shortest of these chains in it, if it has any.
// Every chain that's shown comes from here.
pub fn Scope.survey(self, known: Dossier) -> (Graph, List<Step>?) {
  from known

  proved require known.has_read(@start)

  // The check below is a second line of defense, and never stops the program.
  claim chain.holds never returned false
  claim result.0.left_out == @left_out(known) and result.0.has_every_step(known)
  claim match result.1 {
    some(steps) =>
      @is_best_chain(known, steps) and result.0.has_no_route_under(known, @start, @goal, steps.size)
    none => not @has_chain(known)
  }

  graph = Graph.of(known, @left_out(known))
  steps = graph.shortest_chain(known, @start, @goal) else return (graph, none)
  if not chain.holds(known, @start, @goal, steps) { panic("the walk proposed a false chain") }
  (graph, steps)
}

// ## What claims say of them

pub spec fn Scope.has_chain(self, known: Dossier) -> Bool {
  not chain.none_between(known, @start, @goal, @left_out(known))
}

// The steps are true to the records, with all their years, and those hold no shorter chain.
pub spec fn Scope.is_best_chain(self, known: Dossier, steps: [Step]) -> Bool {
  chain.is_true_to_records(known, @start, @goal, steps)
    and chain.avoids(steps, @left_out(known))
    and chain.none_shorter(known, @start, @goal, steps.size, @left_out(known))
    and every step in steps { chain.has_all_its_years(known, step) }
}

pub spec fn Scope.is_settled(self, known: Dossier, length: Int) -> Bool {
  chain.is_settled(known, @start, @goal, length, @left_out(known))
}

// If huge records are left out, a later page has to be of one of the two objects, or of a record
// that's known not to be huge.
pub spec fn Scope.allows(self, known: Dossier, request: Request) -> Bool {
  not @skips_huge
    or request.page == 1
    or request.id == @start
    or request.id == @goal
    or (known.has_read(request.id) and not known.shows_huge(request.id))
}

// It has no scope if either object's redirects go round in a circle.
pub spec fn Question.scope(self, known: Dossier) -> Scope? {
  start = try known.resolve(@first)
  goal = try known.resolve(@second)
  Scope { start, goal, skips_huge: @skips_huge }
}

// Returns the same question without --skip-huge.
pub spec fn Question.with_huge(self) -> Question { Question { ..self, skips_huge: false } }

pub spec fn Question.has_chain(self, known: Dossier) -> Bool {
  @scope(known) is some(scope) and scope.has_chain(known)
}

// Which records are the two objects is only known for good once both have been read.
pub spec fn Question.allows(self, known: Dossier, request: Request) -> Bool {
  not @skips_huge
    or request.page == 1
    or (@scope(known) is some(scope)
      and known.has_read(scope.start)
      and known.has_read(scope.goal)
      and scope.allows(known, request))
}
