# Reviews

## 2027-01-09, of b796ab9
One bug was found, and it's in speed. No answer was found that README.md or NOTES.md rules out.

### What was tried
All of it was with the built program, over real sockets.
- 4,000 random museums, under each of the four combinations of `--shortest` and `--skip-huge`,
  against a separate model. They had old ids, huge records, one-ended links, failing pages and small
  allowances. Verdicts, chain lengths, closing lines, request counts and what `--skip-huge` asked
  for all agreed.
- About 130 odd inputs: JSON escapes, nulls, repeated keys, extreme years and page counts, control
  characters in names, replies that are cut, slow or too large, Retry-After, redirects, settings and
  options. Also a full disk for the output, and README.md's examples.
- Timings in museums of 3,000 to 300,000 people, with cities, villages and dealers.
- The gaps that README.md and NOTES.md name. Those that could hurt a visitor are listed below.

### Bug 1: `--shortest` computes for minutes in a large city
**Input.** York has 20,000 people, who each lived in a village first. Both objects were kept in York,
two centuries apart. With `Museum` from demo/museum.py:

    N, m, dice = 20_000, Museum(), random.Random(1)
    for id in "objects/vase", "objects/bowl", "objects/cup", "places/york":
        m.add(id, id)
    m.link("objects/vase", "kept_in", "places/york", 1600, 1650)
    m.link("objects/bowl", "kept_in", "places/york", 1850, 1900)
    for n in range(N // 5):
        m.add(f"places/v{n}", "a village")
    for n in range(N):
        who, year = f"people/p{n}", dice.randrange(1600, 1900)
        m.add(who, who)
        m.link(who, "lived_in", "places/york", year, year + dice.randrange(60))
        village = f"places/v{dice.randrange(N // 5)}"
        m.link(who, "lived_in", village, year - dice.randrange(15, 30), year)

Serve it with `m.serve(0)`, and run `tmp/main vase bowl --shortest --requests 100000`.

**The right answer** is ten steps and "This is the shortest chain.", in seconds. A visitor is waiting,
and the program can read this whole museum in 11 s.

**What it did.** It gave that answer after 168 s, of which 164 s were its own CPU time. Each of these
has `--requests 100000`:

| Question | Requests | Time | With N = 10,000 | With N = 3,000 |
|-|-|-|-|-|
| `vase bowl` | 11,891 | 6 s | 3 s | 1 s |
| `vase cup`, which reads everything | 24,470 | 11 s | 5 s | 1 s |
| `vase bowl --shortest` | 15,503 | **168 s** | 38 s | 5 s |

With 30,000 people, and the objects there in 1650–1700 and 1780–1850, 8,834 requests took 152 s,
where the first chain took 0.2 s. At the default allowance, the worst seen was 53 s, against 0.9 s
without the option. That was with two cities of 150,000 people, each on one page.

### For the owner to decide
These were all seen, and all are as documented. In each, Ada made the Vase and Bram made the Bowl,
and the question is from one to the other. Items 1, 2, 4 and 5 follow from rules in earlier tickets.

1. **A chain can still be historically impossible.** The Jug has no `began`, and only Ada's record
   says that she made it. It prints "Ada made Jug in 1800", and then "Jug was owned by Bram from 1600
   to 1610". There's the same chain if both ends list the making without years, and Ada was born in
   1770. Nothing warns of it.
2. **Later work can hide a connection.** Ada owned the Jug from 1690 to 1700, and Bram from 1700 to
   1710. It has no `began`, and its only dated making is Cleo's, in 1900. It says "No connection".
3. **One open-ended period costs a whole page.** Ada's record has a link with
   `"years": {"first": 1700, "last": null}`, as a server might write "still there". It's exit 4, though
   the chain didn't need that link. README.md makes it a flaw, but rule 10 in NOTES.md says that a null
   in place of a missing value never costs the rest of a page. `"pages": 0` is refused too.
4. **A meeting that one record denies.** Ada's record has her at the Mill until 1710, the Mill's has
   her there until 1745, and Bram came in 1740. It says that they "were both there from 1740 to 1745",
   and doesn't mention that her own record disagrees.
5. **"No connection" when the servers hold one.** Seen when only Cleo's record says that she owned
   both objects, when a long record loses a link between two of its pages, and when a link is only in
   the copy under an old id. The answer gives no hint of these limits. In the first case, if there's
   also a chain of four steps, `--shortest` calls that "the shortest chain".
6. **Three bad records lose a healthy server.** The Vase's first three owners answer 503 every time.
   The fourth, Cleo, also owned the Bowl, but is never asked for. It's exit 4 after 13 of 200 requests,
   with "Couldn't read people/cleo: the register had stopped answering", though she would have been
   served. Asking again would end the same way.
7. **`--skip-huge` can show a chain through a huge record,** with exit 0 and a line that says so. In
   the ticket's museum it does with `--requests` 5 or 7. This is the open question in NOTES.md.
8. **A record of 41 links can be huge.** At 40 links a page it counts as 80, so `--skip-huge` leaves
   out someone who has 41, though the same person on one page is kept.

One blemish: when a reply's body is too slow, the reason given is "the call's timeout (10 s by
default) ran out". The limit is 5 s, and can't be changed.

## 2027-01-09, of 6aa1c57
No new bug was found. The code hasn't changed since the review above, so its bug 1 and its questions
still stand. This one looked where that one didn't, again with the built program over real sockets.

### What was tried
- **Faults that pass.** 300 random museums, where a fifth of the pages first hung up or answered 429,
  502, 503 or 504, once or twice. Each answer was the one without faults, each try was counted, and
  Retry-After was respected. Also rate limits, outages of 1 to 5 s, and a register that stays down.
- **Changing one argument.** 150 questions in museums of 600 to 3,000 people, under the four
  combinations of the options and five allowances. A larger allowance only added requests, and never
  lost a chain. Lengths and verdicts agreed with a separate model, and each numbered sentence was
  read back against the records and the page that it cites.
- **How well `--skip-huge` spends its requests.** Over 40 questions it made 8,361, where a plain
  search from both ends would make about 8,600.
- **Connections.** HTTPS with a trusted and an untrusted certificate, IPv6, HTTP/1.0, chunks, 103, a
  byte-order mark, addresses with a query or no path, signals, and several runs at once.
- **Text.** Keys with dots or of 20,000 letters, names that reverse or break a line, and unknown
  members that hold deep or odd JSON.
- **Speed, in other shapes.** A city of 20,000 listed in four orders, all of a museum of 30,000
  people, and 40 unpaged cities of 20,000 each. None took over 17 s of CPU.

### For the owner to decide
These were all seen, and none breaks a rule in README.md or NOTES.md. The numbers go on from above.

9. **A rate limit with no Retry-After loses records for good.** A page's three tries take only
   0.75 s, and it's never asked for again. Let the demo's server answer 429 after 8 requests in each
   second. Then `heron-jug moon-clock`, which needs 10, loses the Lantern Works and spends all 200.
   After 27 s it's exit 3, with "Try a larger --requests". With `Retry-After: 1` it finds the chain
   in 1 s.
10. **A search has no time limit, and prints nothing while it waits.** In the demo, let two of every
    three later pages of Great Harwick hang. The server is never given up on, since that takes three
    in a row. `heron-jug reed-flute` was stopped after 580 s, with 139 of its 200 requests made.
11. **An object can be owned before it's made, even when its first page dates the making.** Both ends
    say that Ada made the Jug between 1700 and 1750, and she was born in 1730. The chain has "Ada made
    Jug between 1730 and 1750", and then "Jug was owned by Bram from 1700 to 1705". Unlike item 1,
    nothing is missing from the Jug's record: its first year is taken before the making is cut to
    her life.
12. **A person with only one date can live for centuries.** Ada was born in 1694, has no `ended`, and
    has an undated ownership of the Radio, which began in 1950. The chain has "Vase was made by Ada in
    1720", "Ada owned Radio" and "Radio was made by Bram in 1950". Likewise, with only `"ended": 1750`
    she can be the undated maker of a jug that began in 1400.
13. **A server that ignores `?page=` gets a wrong "No connection".** The Vase and the Bowl each list 45
    owners and then Ada, who made both. If page 1 is served again for page 2, as by a cache that drops
    the query, it's exit 1 with "Every record that either object leads to was read". The server is at
    fault, but nothing warns that two pages were the same.

One blemish: only a leading "the" gets a capital, so a step can read "1. a silver spoon was made by".
