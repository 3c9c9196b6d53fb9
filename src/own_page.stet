// Refuses calls from every page but the game's own. The server library takes a page on any port of
// a name in HOSTS for its own, and a browser sends that page's calls with the player's cookie.
import error
import server/http { Order }

// This comes before every route, including those for signing in and out.
pub type OwnPageOnly { scheme: Text }

pub fn OwnPageOnly.new() -> OwnPageOnly {
  has_tls = Env.get("STET_BEHIND_PROXY")?.starts_with("https") == true
  OwnPageOnly { scheme: if has_tls { "https" } else { "http" } }
}

pub OwnPageOnly is Order<Text> {
  fn answer(self, edit arrived: http.Arrived<Text>, steps: http.OrderSteps<Text>) -> http.Response {
    if not @allows(arrived.request()) { fail error.forbidden("another page sent this call") }
    http.UsualOrder {}.answer(edit arrived, steps)
  }
}

fn OwnPageOnly.allows(self, request: http.Request) -> Bool {
  // Any page may link to a lake.
  if request.method is "GET" | "HEAD" { return true }

  // A browser sends this only over TLS or to its own machine, where a proxy may have changed Host.
  if request.header("sec-fetch-site") is some(site) { return site == "same-origin" }

  // A browser names the page behind each call, so one with no origin is a program's.
  origin = request.header("origin") else return true
  request.header("host") is some(host) and origin == "{@scheme}://{host}"
}
