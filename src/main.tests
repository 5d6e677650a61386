// The tests in command/ run the real main against two fake servers, on a simulated network and
// clock. Each file there is about one kind of rule.
import server/scenarios { Peers, peer_address, run_command }
import ./command/services { Services }

with scenarios
with Peers = Services.new()

pub fn with_servers(scene: fn()) {
  variables: [Str] = [
    "COLLECTION_URL={peer_address("collection")}",
    "REGISTER_URL={peer_address("register")}",
  ]
  scenarios.run(main, autostart: false, settings: variables, scene)
}

test "--help describes --shortest" {
  with_servers(() => { expect run_command("--help").stdout.contains("--shortest") })
}

test "--help describes --skip-huge" {
  with_servers(() => { expect run_command("--help").stdout.contains("--skip-huge") })
}
