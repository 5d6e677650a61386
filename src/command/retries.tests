// A busy server is tried again, within limits.
import server/scenarios { CommandResult, Peers, run_command }
import /src/gallery { Gallery }
import /src/main { with_servers }
import ./answers { could_not_read, found, met_at_the_mill, vase_to_bowl }
import ./services { Outage, Services }

with scenarios
with Peers = Services.new()

fn with_the_mill_answering(status: u16, lasts: Duration, options: Str = "") -> CommandResult {
  Peers.show(Gallery.two_makers_at_the_mill())
  Peers.suffer(Outage { target: "workshops/mill", status, lasts })
  run_command("vase bowl {options}")
}

test "a brief rate limit with no Retry-After is waited out" {
  with_servers(() => {
    expect with_the_mill_answering(429, 900ms) == found(met_at_the_mill, 6)
    expect with_the_mill_answering(429, 3s) == found(met_at_the_mill, 7)
  })
}

type BriefMilliseconds = Int where 0 <= it < 5000

test "a rate limit of under 5 s on any record changes no chain" (ms: BriefMilliseconds, at: u8) {
  with_servers(() => {
    records = ["objects/vase", "objects/bowl", "people/ada", "people/bram", "workshops/mill"]
    target = records[at % records.size]
    Peers.suffer(Outage { target, status: 429, lasts: Duration.from_ms(ms) })
    expect vase_to_bowl(Gallery.two_makers_at_the_mill()) == found(met_at_the_mill, Peers.requests)
  })
}

test "a lasting rate limit gets three tries, and a 503 isn't waited for as long" {
  with_servers(() => {
    (status, lasts): (u16, Duration) = each((429, 1h), (503, 3s))
    expect with_the_mill_answering(status, lasts)
      == could_not_read(["workshops/mill: the register answered {status}"])
    expect Peers.requests == 7
  })
}

test "a record that always answers 502 or 504 gets three tries" {
  with_servers(() => {
    status: u16 = each(502, 504)
    expect with_the_mill_answering(status, 1h)
      == could_not_read(["workshops/mill: the register answered {status}"])
    expect Peers.requests == 7
  })
}

test "a Retry-After of over 10 s isn't waited for" {
  with_servers(() => {
    Peers.suffer(Outage {
      target: "workshops/mill",
      status: 429,
      lasts: 1ms,
      headers: [("retry-after", "11")],
    })

    expect vase_to_bowl(Gallery.two_makers_at_the_mill())
      == could_not_read(["workshops/mill: the register answered 429"])
    expect Peers.requests == 5
  })
}

test "each try under a rate limit counts against the allowance" {
  with_servers(() => {
    expect with_the_mill_answering(429, 1h, "--requests 6").exit_code == 3 and Peers.requests == 6
  })
}
