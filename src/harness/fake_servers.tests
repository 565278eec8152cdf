// Artwork servers. ArtServer sends each file whole, and the others send them in pieces.
import net
import tasks
import server/scenarios { FakeResponse, PeerRequest, Peers }

// A picture's file is its title, or nothing if the title is "broken". Titles that start with "slow"
// take 5 s, those with "tardy" 3 s, those with "hung" an hour, and others `delay_ms`, or
// `sharp_delay_ms` if that applies.
pub shared type ArtServer {
  pub asked: List<Text> = [],
  pub delay_ms: Int = 100,
  pub sharp_delay_ms: Int? = none,
}

pub ArtServer is Peers {
  fn respond(edit self, request: PeerRequest) -> FakeResponse {
    ["GET", quality, title] = request.route else panic("the worker only gets pictures")
    @asked.push("{title} {quality}")
    if title == "missing" { return FakeResponse { status: 404 } }
    if title.starts_with("hung") { return FakeResponse { delay_ms: 3_600_000 } }
    if title.starts_with("tardy") { return FakeResponse { body: title, delay_ms: 3000 } }

    usual_ms = if quality == "sharp" { @sharp_delay_ms else @delay_ms } else { @delay_ms }
    delay_ms = if title.starts_with("slow") { 5000 } else { usual_ms }
    FakeResponse { body: if title == "broken" { "" } else { title }, delay_ms }
  }
}

// Where the servers that send in pieces listen.
const piecewise_port = 7000
pub const piecewise_url = "http://127.0.0.1:{piecewise_port}"

// Sends the first 990 bytes of one 1,000-byte file at once, and the rest after half a second.
pub fn serve_in_two_parts() {
  listener = net.listen("127.0.0.1", piecewise_port)
  :ok(conn) = listener.next_client() else return
  _ = conn.next()
  conn.add("HTTP/1.1 200 OK\r\ncontent-length: 1000\r\n\r\n{"a".repeat(990)}")
  _ = tasks.sleep(500ms)
  conn.add("a".repeat(10))
  _ = tasks.sleep(forever)
}

// Sends each file in pieces that are 5 ms apart: 2 for a small one, and 100 for a sharp one. It
// waits 1.5 s before the small file of "z", and never answers for "hung".
fn drip(conn: net.Conn) {
  while conn.next() is some(request) {
    path = request.words().get(1) else panic("a request has a path")
    if path.ends_with("/hung") and tasks.sleep(forever) is not :woke { return }
    if path == "/small/z".bytes { _ = tasks.sleep(1500ms) }

    pieces = if path.starts_with("/small/") { 2 } else { 100 }
    conn.add("HTTP/1.1 200 OK\r\ncontent-length: {pieces}\r\n\r\n")
    for _ in 0..pieces {
      _ = tasks.sleep(5ms)
      conn.add("a")
    }
  }
}

pub fn serve_dripping() {
  listener = net.listen("127.0.0.1", piecewise_port) catch e { panic("the server broke: {e}") }
  tasks.workers(() => listener.next_client(), conn => drip(conn) catch _ {})
}
