// Runs whole searches against fake servers.
import web
import ./dossier { Answer, Request }
import ./fake_museum { FakeMuseum }
import ./questions { Question }
import ./search
import ./sketch { id }
import ./verdicts { Ending, Findings }

// Searches from objects/a to objects/z. Returns the findings, and what the servers were asked for.
pub fn explore(
  museum: Map<Request, Answer>,
  allowance: Size = 200,
  first: Str = "objects/a",
  second: Str = "objects/z",
  hides_redirects: Bool = false,
  wants_shortest: Bool = false,
  skips_huge: Bool = false,
) -> (Findings, List<Text>) {
  var http = FakeMuseum { answers: museum, hides_redirects }
  question = Question { first: id(first), second: id(second), wants_shortest, skips_huge }
  findings = with web.Http = edit http {
    search.connect(fake_museum.both_servers(), question, allowance)
  }

  expect http.asked.size == findings.requests_used and Set.of(http.asked).size == http.asked.size
  (findings, http.asked)
}

// Searches on whatever servers the test provides.
pub fn connect_a_to_z(allowance: Size, wants_shortest: Bool = false) -> Findings {
  question = Question { first: id("objects/a"), second: id("objects/z"), wants_shortest }
  search.connect(fake_museum.both_servers(), question, allowance)
}

pub fn ending_of(findings: Findings) -> Ending? {
  if findings.outcome is :connected(_, _, _, ending) { ending } else { none }
}

// Ada and Bram shared a year at the Forge. A names Ada by an old id.
pub const colleagues = """
  objects/a: made people/ada-f
  objects/z: made people/bram
  people/ada-f -> people/ada
  people/ada: belonged_to workshops/forge 1700-1710
  people/bram: belonged_to workshops/forge 1710-1720
  workshops/forge
  """
