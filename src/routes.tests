import server/scenarios { served_routes, TestClient }
import ./account { joined }
import ./main { play_on }
import ./scenes { hide_at, lake_with, seen_by }

// A way to put the game online, and what the server then hears of the page's address.
data Site { proxy: Str, origin: Str, host: Str }

const sites: [Site] = [
  Site { proxy: "none", origin: "http://nas.lan:8090", host: "nas.lan:8090" },
  Site { proxy: "none", origin: "http://nas.lan", host: "nas.lan" },
  Site { proxy: "none", origin: "http://192.168.1.5:8090", host: "192.168.1.5:8090" },
  Site { proxy: "https", origin: "https://nas.lan", host: "nas.lan" },
  Site { proxy: "https", origin: "https://nas.lan:8443", host: "127.0.0.1:8090" },
]

fn Site.play(self, scene: fn()) {
  settings: List<Text> = ["HOSTS=nas.lan,nas.fritz.box", "STET_BEHIND_PROXY={@proxy}"]
  play_on([], more_settings: settings.map(setting => setting[..]), scene)
}

// This person's browser, on a page at `origin`. It sends Sec-Fetch-Site only over TLS.
fn Site.calling_from(self, person: TestClient, origin: Str) -> TestClient {
  browser = person.with_header("host", @host).with_header("origin", origin)
  if @proxy == "none" { return browser }
  browser.with_header("sec-fetch-site", if origin == @origin { "same-origin" } else { "same-site" })
}

fn other_origins(site: Site) -> List<Text> {
  var origins: List<Text> = ["null"]  // which any page can have its browser send
  for scheme in ["http", "https"] {
    for name in ["nas.lan", "nas.fritz.box", "192.168.1.5", "localhost", "nas.lan.example.com"] {
      for port in ["", ":809", ":8090"] { origins.push("{scheme}://{name}{port}") }
    }
  }

  origins.filter(origin => origin != site.origin)
}

// This finds each route by itself, so it covers those that are added later.
test "no route takes a call from any page but the game's own" with scenarios {
  set_time_limit(3m)
  site = sites[each(0..sites.size)]
  site.play(() => {
    ann = joined("ann")
    routes = served_routes().filter(((method, _)) => method != "GET" and method != "HEAD")
    expect routes.has(("POST", "/_calls/crystals/hide"))
    for origin in other_origins(site) {
      browser = site.calling_from(ann, origin)
      for (method, path) in routes {
        expect (origin, path, browser.call(method, path, "\{}", :text).status())
          == (origin, path, 403)
      }
    }
  })
}

test "the game's own page can make a change, however the game was put online" with scenarios {
  site = sites[each(0..sites.size)]
  site.play(() => {
    ann = joined("ann")
    id = lake_with([ann])
    site.calling_from(ann, site.origin).send(hide_at(id, "A1 A2 A3"))
    expect seen_by(ann, id).players[0].is_ready
  })
}
