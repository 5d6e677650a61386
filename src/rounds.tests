import ./crowds { crowd, owners }
import ./explorer { ending_of, explore }
import ./sketch { answers }

// Returns how many requests --shortest makes. The first chain takes five, and then A's owners have
// to be read until the one who also owned Z, who is this `far_down` the list. Just before that one,
// it has read this many `links`.
fn search_for_an_owner(far_down: Size, links: Size) -> Size {
  // A has owners to spare, for a round to waste requests on. Z has more, so A is the end that gets
  // worked from.
  (of_a, of_z) = (2 * far_down, 3 * far_down)
  first_chain = """
    objects/a: made people/ada, {owners("p", of_a)}
    objects/z: made people/bram, {owners("q", of_z)}
    people/ada: made objects/a, belonged_to workshops/forge 1700
    people/bram: made objects/z, belonged_to workshops/forge 1700
    """

  // The Forge makes up the number, with undated links that lead nowhere.
  padding = links - sketch.fetched(first_chain).link_count()
  owner = "people/p{far_down - 1}:"
  museum = """
    {first_chain}
    workshops/forge: {crowd(padding, "belonged_to people/ada")}
    {crowd(of_a, "people/p#:", "\n").replace(owner, "{owner} owned objects/z")}
    """
  (findings, asked) = explore(answers(museum), 10_000, wants_shortest: true)
  expect findings.outcome is :connected(_, _, steps, _) and steps.size == 2
  expect ending_of(findings) == :settled
  asked.size
}

test "a search of up to 10,000 links plans after each request, and a larger one doesn't" {
  expect search_for_an_owner(far_down: 101, links: 10_000) == 106
  expect search_for_an_owner(far_down: 101, links: 10_001) > 106
}

test "a search of many links makes at most a tenth more requests, wherever it could stop" {
  far_down = each(1, 5, 30, 60, 200)
  needed = far_down + 5
  expect needed <= search_for_an_owner(far_down, links: 10_001) <= needed + needed / 10
}
