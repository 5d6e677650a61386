// this-to-that FIRST SECOND [--requests N] [--shortest] [--skip-huge]
//
// Finds a chain of makers, owners and places between two museum objects. COLLECTION_URL and
// REGISTER_URL say where the two servers are.
import cli
import client
import error
import io
import settings
import web
import ./questions { Question }
import ./records { Id, Key }
import ./search
import ./servers { Servers }
import ./story
import ./verdicts { Outcome }
import ./wording

// Every request is one that a search has counted against its allowance.
claim never uses web.Http except [search.connect]

// Finds a chain of makers, owners and places between two museum objects.
data Options {
  first: Key,  // an object's key in the collection, such as heron-jug
  second: Key,  // another object's key
  requests: Allowance = 200,  // the most requests to make, to both servers together
  shortest: Bool,  // go on until no chain could be shorter, and say if one still might be
  skip_huge: Bool,  // leave out huge records, such as cities, and look for a chain through none
}

Options is cli.Cli {
  first as "FIRST", second as "SECOND", requests as "-n --requests N"
}

type Allowance = Int where it >= 1

table exit_code(outcome: Outcome) -> u8 {
  :connected(..)     => 0
  :same_object(_)    => 0
  :unconnected       => 1
  :no_such_object(_) => 2
  :out_of_requests   => 3
  :unreadable        => 4
  :huge_left_out     => 6
}

fn configured_servers() -> Servers {
  collection = settings.url("COLLECTION_URL") else fail error.other("COLLECTION_URL isn't set")
  register = settings.url("REGISTER_URL") else fail error.other("REGISTER_URL isn't set")
  Servers.at(collection, register)
}

// This mustn't fail, since that would exit with 1, which means that there's no connection.
fn main() -> u8 fails nothing {
  // It searches once, for what was asked.
  claim search.connect.calls.size <= 1
  claim before search.connect(_, question, allowance) {
    any cli.read<Options>(_, _, _, _, _) returned options {
      question.first.key == options.first
        and question.second.key == options.second
        and allowance == options.requests
        and question.wants_shortest == options.shortest
        and question.skips_huge == options.skip_huge
    }
  }

  // It prints that search's verdict and nothing else, and the exit code says the same.
  claim if search.connect called and result != 5 {
    last search.connect returned findings
      and io.printed() is some(text)
      and wording.tells(text, findings)
      and match findings.outcome {
        :connected(..) | :same_object(_) => result == 0
        :unconnected => result == 1
        :no_such_object(_) => result == 2
        :out_of_requests => result == 3
        :unreadable => result == 4
        :huge_left_out => result == 6
      }
  }

  claim (result == 5) == (io.write_stdout failed _)
  claim if result == 1 { search.connect called }

  options = cli.read<Options>("this-to-that") catch e { return cli.report(e) }
  servers = configured_servers() catch e { return io.report(2, "this-to-that: {e}") }
  question = Question {
    first: Id { kind: :object, key: options.first },
    second: Id { kind: :object, key: options.second },
    wants_shortest: options.shortest,
    skips_huge: options.skip_huge,
  }

  // The story lists the failures that matter, so the client needn't log each one.
  findings = with web.Http = client.new_pool(quiet: true) {
    search.connect(servers, question, options.requests)
  }

  io.write_stdout(story.tell(findings)) catch e {
    return io.report(5, "this-to-that: the answer couldn't be printed: {e}")
  }

  exit_code(findings.outcome)
}
