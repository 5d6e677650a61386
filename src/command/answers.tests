// Asks the usual question, and spells out the answers that several files expect.
import server/scenarios { CommandResult, Peers, run_command }
import /src/gallery { Gallery }
import ./services { Services }

with Peers = Services.new()

pub fn vase_to_bowl(gallery: Gallery) -> CommandResult {
  Peers.show(gallery)
  run_command("vase bowl")
}

pub fn found(chain: Str, requests: Int, ending: Str = "") -> CommandResult {
  CommandResult { stdout: "{chain}\nFound with {requests} requests.\n{ending}" }
}

pub const is_shortest = "This is the shortest chain.\n"

// The chain in Gallery.two_makers_at_the_mill.
pub const met_at_the_mill = """
  From the Vase to the Bowl:

  1. The Vase was made by Ada. [objects/vase]
  2. Ada belonged to the Mill from 1700 to 1710. [people/ada]
  3. Bram belonged to the Mill from 1705 to 1720. [people/bram]
     So Ada and Bram were both there from 1705 to 1710. [people/ada, people/bram]
  4. Bram made the Bowl. [objects/bowl]

  """

// Each gap is as in "people/ada: the register answered 500".
pub fn could_not_read(gaps: [Text]) -> CommandResult {
  verdict = "Not settled. Some records couldn't be read, so there may still be a connection.\n"
  CommandResult {
    exit_code: 4,
    stdout: verdict + gaps.map(gap => "Couldn't read {gap}\n").join(""),
  }
}

// Returns the chain's sentences without their numbers or sources, or none if there's no connection.
pub fn sentences_for(gallery: Gallery) -> List<Text>? {
  run = vase_to_bowl(gallery)
  if run.exit_code == 1 and run.stdout.starts_with("No connection.") { return none }
  expect run.exit_code == 0
  run.stdout.lines().filter_map(line => {
    (sentence, some(_)) = line.cut_text(" [") else return none
    Text(sentence[3..])
  })
}
