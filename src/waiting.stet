// Sends a request, and decides how long to wait for its reply. A server may take one request at a
// time, so that ours waits behind any number of our others. So the time limit is on the server's
// silence, and not on the request.
import client { Connections }
import tasks
import web { Http, SendResult }

const max_silence = 10s

// After this much silence, the server may be waiting for us to close a connection that's idle.
const short_silence = 250ms

// A try has ended, so those that are behind it have moved up.
const queue_moved = tasks.Notify.new()

// ## Tries

// A Client's own `retry` would set a deadline, however well the server is answering our others.
pub fn send(server: web.Client, path: Url, request: web.Request) -> SendResult {
  web.with_retries(request, web.Retry { max_attempts: 3, retry_truncated: true }, () => {
    var connections = Spares.borrow()
    reply = try_once(edit connections, server, path, request)
    Spares.give_back(connections)
    reply
  })
}

fn try_once(
  edit connections: Connections,
  server: web.Client,
  path: Url,
  request: web.Request,
) -> SendResult {
  untimed = web.Request { ..request, timeout: forever }
  loop {
    start = Clock.monotonic()
    reply = with Http = edit connections {
      tasks.cancel_when(() => server.send(path, untimed), wait_for_silence)
    }

    if reply is :canceled(status) {
      // We may be in our own way, if the supplier and the register are one server with two names.
      connections.pool.close_idle()
      return if status is some(number) { :truncated(number, :timed_out) } else { :timed_out }
    }

    // A try can only last this long while the server answers our others. If its queue is full, the
    // system gives up on our connection in the end, and that doesn't count against the server.
    if reply.status() is none and Clock.monotonic() - start > max_silence { continue }

    queue_moved.wake_all()
    return reply
  }
}

// Returns once the server has answered none of our requests for `max_silence`.
fn wait_for_silence() {
  loop {
    match queue_moved.wait(short_silence) {
      :woke => continue
      :timed_out => Spares.close_all()
      :canceled | :malformed => return
    }

    if queue_moved.wait(max_silence - short_silence) is not :woke { return }
  }
}

// ## Connections that aren't in use

// Tasks can't close the idle connections of a pool that they share, so each try borrows a pool.
pub shared port Spares = SparePools { borrow, give_back, close_all }

default Spares = SparePools {}

pub type SparePools { pools: List<Connections> = [] }

// The pools don't log their failures, since we report each one.
fn SparePools.borrow(edit self) -> Connections { @pools.pop() else client.new_pool(quiet: true) }

fn SparePools.give_back(edit self, take connections: Connections) { @pools.push(connections) }

fn SparePools.close_all(edit self) {
  for edit spare in @pools { spare.pool.close_idle() }
}
