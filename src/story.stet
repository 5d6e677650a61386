// Tells a visitor what the search found.
import printf
import ./chain { Step }
import ./dossier { Dossier, Request }
import ./records { Id, Relation, Year, Years }
import ./verdicts { Ending, Findings, Obstacle }
import ./wording

const most_gaps_listed = 5

pub fn tell(findings: Findings) -> Text {
  proved require if findings.outcome is :connected(start, goal, steps, _) {
    start.kind is :object
      and steps.size > 0
      and chain.is_true_to_records(findings.known, start, goal, steps)
  }

  proved require if findings.outcome is :same_object(object) { findings.known.has_read(object) }

  claim wording.tells(result.bytes, findings)
  claim never panics

  known = findings.known
  requests = requests_used(findings)
  match findings.outcome {
    :connected(start, goal, steps, ending) => {
      "From {name(known, start)} to {name(known, goal)}:\n\n{sentences(known, steps)}\n"
        + "Found with {requests}.\n{closing_note(ending, findings)}"
    }
    :same_object(object) => "Both of those are {name(known, object)}. [{object}]\n"
    :unconnected => {
      "No connection. Every record that either object leads to was read, with {requests}, and "
        + "they hold no chain that their dates support.\n{skipped_links_note(known)}"
    }
    :out_of_requests => {
      "Not settled. The allowance of {requests} ran out, so there may still be a connection. "
        + "Try a larger --requests.\n{gap_list(known)}"
    }
    :unreadable => {
      "Not settled. Some records couldn't be read, so there may still be a connection.\n"
        + gap_list(known)
    }
    :huge_left_out => {
      "Not settled. Huge records were left out, so there may still be a connection. "
        + "Try without --skip-huge.\n"
    }
    :no_such_object(id) => "The collection has no object {id.key}.\n"
  }
}

fn closing_note(ending: Ending, findings: Findings) -> Text {
  claim wording.closes_a_chain(result.bytes, ending, findings)

  match ending {
    :first_found => ""
    :settled => "This is the shortest chain.\n{skipped_links_note(findings.known)}"
    :settled_without_huge => {
      "There may be a shorter chain, but only through a huge record.\n"
        + skipped_links_note(findings.known)
    }
    :unsettled(obstacle) => "There may be a shorter chain: {reason(obstacle, findings)}"
    :last_resort(none) =>
      "This chain passes through a huge record. Every other lead was followed.\n"
    :last_resort(some(obstacle)) => {
      "This chain passes through a huge record. There may be one that doesn't: "
        + reason(obstacle, findings)
    }
  }
}

fn reason(obstacle: Obstacle, findings: Findings) -> Text {
  match obstacle {
    :out_of_requests => "the allowance of {requests_used(findings)} ran out.\n"
    :unreadable => "some records couldn't be read.\n{gap_list(findings.known)}"
  }
}

fn requests_used(findings: Findings) -> Text {
  findings.requests_used.with_noun("request", "requests")
}

fn skipped_links_note(known: Dossier) -> Text {
  claim wording.owns_up_to_skipped_links(result.bytes, known)

  for request, answer in known.answers {
    if answer is :page(page) and page.skipped_links > 0 {
      return "Links with unknown relations were left out, such as one in {request}.\n"
    }
  }

  ""
}

fn gap_list(known: Dossier) -> Text {
  gaps = known.gaps()
  var text = ""
  for gap in gaps.first_items(most_gaps_listed) {
    text.add("Couldn't read {gap.request}: {printf.replace_control_chars(gap.reason)}\n")
  }

  if gaps.size > most_gaps_listed {
    text.add("Couldn't read {gaps.size - most_gaps_listed} more.\n")
  }

  text
}

// ## The chain

fn sentences(known: Dossier, steps: [Step]) -> Text {
  proved require steps.size > 0 and steps[0].from.kind is :object
  proved require chain.is_true_to_records(known, steps[0].from, steps[steps.size - 1].to, steps)

  claim result.bytes == wording.lines(known, steps, steps.size)
  claim never panics

  var text = ""
  for i, step in steps {
    invariant text.bytes == wording.lines(known, steps, i)

    number = "{i + 1}. "
    text.add("{number}{capitalized(statement(known, step))}. [{step.source}]\n")
    if step.from.kind.is_venue {
      text.add("{" ".repeat(number.size)}{meeting(known, steps[i - 1], step)}\n")
    }
  }

  text
}

fn statement(known: Dossier, step: Step) -> Text {
  proved require step.link.relation.joins(step.from.kind, step.to.kind)

  claim result.bytes == wording.statement(known, step)

  (from, to) = (name(known, step.from), name(known, step.to))
  relation = step.link.relation
  clause = if step.from.kind == relation.subject {
    "{from} {verb(relation)} {to}"
  } else if step.from.kind.is_venue {
    "{to} {verb(relation)} {from}"
  } else {
    "{from} was {verb(relation)} by {to}"
  }

  if step.link.years is none { return clause }

  // The years of a making are those that it fell between, and not how long it took.
  if relation == :made and step.years.first != step.years.last {
    return "{clause} between {year(step.years.first)} and {year(step.years.last)}"
  }

  "{clause} {period(step.years)}"
}

table verb(relation: Relation) -> Str {
  :made        => "made"
  :owned       => "owned"
  :belonged_to => "belonged to"
  :lived_in    => "lived in"
  :kept_in     => "was kept in"
}

fn meeting(known: Dossier, arrival: Step, departure: Step) -> Text {
  claim result.bytes == wording.meeting(known, arrival, departure)

  years = chain.meeting_years(arrival, departure) else panic("a checked chain's meetings are real")
  both = "{name(known, arrival.from)} and {name(known, departure.to)}"
  var cited = "{arrival.source}"
  if departure.source != arrival.source { cited.add(", {departure.source}") }
  "So {both} were both there {period(years)}. [{cited}]"
}

// ## Words

fn name(known: Dossier, id: Id) -> Text {
  claim result.bytes == wording.name(known, id)

  page = known.page(Request { id }) else panic("every record in a checked chain has been read")
  printf.replace_control_chars(page.name.trim())
}

// A name may begin with "the".
fn capitalized(sentence: Str) -> Text {
  claim result.bytes == wording.capitalized(sentence.bytes)

  if sentence.strip_prefix("the ") is some(rest) { "The {rest}" } else { sentence }
}

fn period(years: Years) -> Text {
  claim result.bytes == wording.period(years.first, years.last)

  if years.first == years.last { return "in {year(years.first)}" }
  "from {year(years.first)} to {year(years.last)}"
}

fn year(number: Year) -> Text {
  claim result.bytes == wording.year(number)

  if number < 0 { "{-Int(number)} BC" } else { "{number}" }
}
