// The two fake servers that the command is run against.
import server/scenarios { FakeResponse, PeerRequest, Peers }
import /src/gallery { Gallery }

// A record answers with this status, for a time from when it's first asked for.
pub data Outage {
  target: Text,
  status: u16,
  lasts: Duration,
  headers: List<(Text, Text)> = [],
  began: MonotonicTime? = none,
}

// Both servers. They have no records until they've been shown a gallery.
pub shared type Services {
  pub readonly requests: Int = 0,
  pub readonly asked: Set<Text> = Set(),
  gallery: Gallery = Gallery.empty(),
  outage: Outage? = none,
}

pub fn Services.new() -> Services { Services {} }

pub fn Services.show(edit self, take gallery: Gallery) { @gallery = gallery }

pub fn Services.suffer(edit self, take outage: Outage) { @outage = outage }

pub Services is Peers {
  fn respond(edit self, request: PeerRequest) -> FakeResponse {
    @requests += 1
    ["GET", folder, key] = request.route else return FakeResponse { status: 400 }
    expect (request.peer == "collection") == (folder == "objects" or folder == "places")
    page = (request.query.get("page") else "1").to_int() else return FakeResponse { status: 400 }
    target = if page == 1 { "{folder}/{key}" } else { "{folder}/{key}?page={page}" }
    @asked.add(target)
    if edit @outage is some(outage) and outage.target == target {
      now = Clock.monotonic()
      began = outage.began else now
      outage.began = began
      if now - began < outage.lasts {
        return FakeResponse { status: outage.status, headers: outage.headers }
      }
    }

    served = @gallery.serve("{folder}/{key}", page)
    FakeResponse {
      status: served.status,
      headers: [("location", served.location)],
      body: served.body,
    }
  }
}

pub fn Services.were_asked_for(self, word: Str) -> Bool {
  @asked.any(target => target.contains(word))
}
