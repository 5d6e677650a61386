// What a verdict has to read like, written out case by case. story.stet is proved to match it, so
// the two mustn't share any helper.
import printf
import ./chain { Step }
import ./dossier { Dossier, Request }
import ./records { Id, Year }
import ./verdicts { Ending, Findings }

// "Not settled" is told by how it begins, and a list of unreadable records is left out. Any other
// verdict is told in full, with nothing added.
pub spec fn tells(text: [u8], findings: Findings) -> Bool {
  known = findings.known
  requests = requests_used(findings)
  match findings.outcome {
    :connected(start, goal, steps, ending) => {
      heading =
        "From ".bytes + name(known, start) + " to ".bytes + name(known, goal) + ":\n\n".bytes
      story =
        heading + lines(known, steps, steps.size) + "\nFound with ".bytes + requests + ".\n".bytes
      story.is_prefix_of(text) and closes_a_chain(text[story.size..], ending, findings)
    }
    :same_object(object) => {
      text
        == "Both of those are ".bytes
          + name(known, object)
          + ". [".bytes
          + source(Request { id: object })
          + "]\n".bytes
    }
    :unconnected => {
      verdict = "No connection. Every record that either object leads to was read, with ".bytes
        + requests
        + ", and they hold no chain that their dates support.\n".bytes
      verdict.is_prefix_of(text) and owns_up_to_skipped_links(text[verdict.size..], known)
    }
    :out_of_requests => "Not settled. The allowance of ".bytes.is_prefix_of(text)
    :unreadable => "Not settled. Some records couldn't be read".bytes.is_prefix_of(text)
    :huge_left_out => "Not settled. Huge records were left out".bytes.is_prefix_of(text)
    :no_such_object(id) =>
      text == "The collection has no object ".bytes + id.key.bytes + ".\n".bytes
  }
}

spec fn requests_used(findings: Findings) -> [u8] {
  decimal_with_commas(findings.requests_used)
    + if findings.requests_used == 1 { " request".bytes } else { " requests".bytes }
}

// What follows a chain.
pub spec fn closes_a_chain(text: [u8], ending: Ending, findings: Findings) -> Bool {
  through_huge = "This chain passes through a huge record. ".bytes
  match ending {
    :first_found => text.size == 0
    :settled => {
      line = "This is the shortest chain.\n".bytes
      line.is_prefix_of(text) and owns_up_to_skipped_links(text[line.size..], findings.known)
    }
    :settled_without_huge => {
      line = "There may be a shorter chain, but only through a huge record.\n".bytes
      line.is_prefix_of(text) and owns_up_to_skipped_links(text[line.size..], findings.known)
    }
    :unsettled(:out_of_requests) => {
      text
        == "There may be a shorter chain: the allowance of ".bytes
          + requests_used(findings)
          + " ran out.\n".bytes
    }
    :unsettled(:unreadable) => {
      "There may be a shorter chain: some records couldn't be read.\n".bytes.is_prefix_of(text)
    }
    :last_resort(none) => text == through_huge + "Every other lead was followed.\n".bytes
    :last_resort(some(:out_of_requests)) => {
      text
        == through_huge
          + "There may be one that doesn't: the allowance of ".bytes
          + requests_used(findings)
          + " ran out.\n".bytes
    }
    :last_resort(some(:unreadable)) => {
      (
        through_huge + "There may be one that doesn't: some records couldn't be read.\n".bytes
      ).is_prefix_of(text)
    }
  }
}

// If any page that was read had a link skipped, it's a line that names one. Otherwise it's empty.
pub spec fn owns_up_to_skipped_links(text: [u8], known: Dossier) -> Bool {
  if text.size == 0 {
    return every request, _ in known.answers { not had_a_link_skipped(known, request) }
  }

  opening = "Links with unknown relations were left out, such as one in ".bytes
  any request, _ in known.answers {
    had_a_link_skipped(known, request) and text == opening + source(request) + ".\n".bytes
  }
}

spec fn had_a_link_skipped(known: Dossier, request: Request) -> Bool {
  known.answers.get(request) is some(:page(page)) and page.skipped_links > 0
}

// The lines for the first `count` steps.
pub spec fn lines(known: Dossier, steps: [Step], count: Int) -> [u8] {
  if count <= 0 or count > steps.size { return [] }
  step = steps[count - 1]
  lines(known, steps, count - 1)
    + step_line(known, step, count)
    + if count > 1 and step.from.kind is :workshop | :place {
      repeated_byte(' ', signed_decimal(count).size + 2)
        + meeting(known, steps[count - 2], step)
        + "\n".bytes
    } else {
      []
    }
}

pub spec fn step_line(known: Dossier, step: Step, number: Int) -> [u8] {
  signed_decimal(number)
    + ". ".bytes
    + capitalized(statement(known, step))
    + ". [".bytes
    + source(step.source)
    + "]\n".bytes
}

pub spec fn statement(known: Dossier, step: Step) -> [u8] {
  (from, to) = (name(known, step.from), name(known, step.to))
  clause = match (step.link.relation, step.from.kind) {
    (:made, :person) => from + " made ".bytes + to
    (:made, _) => from + " was made by ".bytes + to
    (:owned, :person) => from + " owned ".bytes + to
    (:owned, _) => from + " was owned by ".bytes + to
    (:belonged_to, :person) => from + " belonged to ".bytes + to
    (:belonged_to, _) => to + " belonged to ".bytes + from
    (:lived_in, :person) => from + " lived in ".bytes + to
    (:lived_in, _) => to + " lived in ".bytes + from
    (:kept_in, :object) => from + " was kept in ".bytes + to
    (:kept_in, _) => to + " was kept in ".bytes + from
  }

  // No year is given that the record doesn't give.
  if step.link.years is none { return clause }
  (first, last) = (step.years.first, step.years.last)
  if step.link.relation is :made and first < last {
    return clause + " between ".bytes + year(first) + " and ".bytes + year(last)
  }

  clause + " ".bytes + period(first, last)
}

// Two were together from the later arrival to the earlier departure.
pub spec fn meeting(known: Dossier, one: Step, other: Step) -> [u8] {
  both = name(known, one.from) + " and ".bytes + name(known, other.to)
  years = period(max(one.years.first, other.years.first), min(one.years.last, other.years.last))
  sources = source(one.source)
    + if other.source == one.source { [] } else { ", ".bytes + source(other.source) }
  "So ".bytes + both + " were both there ".bytes + years + ". [".bytes + sources + "]".bytes
}

pub spec fn source(request: Request) -> [u8] {
  record = request.id.kind.folder.bytes + "/".bytes + request.id.key.bytes
  if request.page == 1 { record } else { record + "?page=".bytes + signed_decimal(request.page) }
}

// The name on the first page of its own record, made safe to print.
pub spec fn name(known: Dossier, id: Id) -> [u8] {
  some(:page(page)) = known.answers.get(Request { id }) else return []
  printf.replace_control_chars(page.name.trim()).bytes
}

pub spec fn capitalized(sentence: [u8]) -> [u8] {
  if "the ".bytes.is_prefix_of(sentence) { "The ".bytes + sentence[4..] } else { sentence }
}

pub spec fn period(first: Year, last: Year) -> [u8] {
  if first == last { return "in ".bytes + year(first) }
  "from ".bytes + year(first) + " to ".bytes + year(last)
}

pub spec fn year(number: Year) -> [u8] {
  if number < 0 { signed_decimal(0 - number) + " BC".bytes } else { signed_decimal(number) }
}
