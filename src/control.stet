// The control socket, from both ends. A client sends its request's name on a line. It gets a blank
// line each second until the answer is ready, and then that as a line of JSON.
import error
import io
import json { Json }
import logging
import net
import streams
import system { Fs }
import tasks
import unix { ProcessControl }
import server/mailbox

pub type Request = status | reload
pub type Answer = status(List<WorkerStatus>) | reloaded | refused(reason: Text)

pub data WorkerStatus { worker: Text, priority: Int, state: ReportedState }

// A worker that's waiting for a retry is reported as that, even while it's held.
pub type ReportedState = running | paused | stopped | held | waiting | finished | failed

Answer is Json
pub WorkerStatus is Json

// The event loop takes requests from here, so it never touches a client.
pub locked port Requests = mailbox.Mailbox<Request, Answer>

// Each client takes one of the spare open files, which the shedding needs too.
const max_clients = 8

// How long either end waits for the other to make any progress.
const max_silence = 10s

const max_request_bytes = 64
const crowded = tasks.Notify.new()

pub locked port Clients = Headcount { enter, leave }
default Clients = Headcount {}

pub type Headcount { count: Int = 0 }

fn Headcount.enter(edit self) {
  @count += 1
  if @count == max_clients { crowded.wake_all() }
}

fn Headcount.leave(edit self) { @count -= 1 }

// Passes the clients' requests to `Requests` while `work` runs, and then removes the socket. With
// no path, it just runs `work`.
pub fn serve_during<R, E>(path: Path?, work: fn() -> R fails E) -> R {
  socket = path else return work()
  listener = listen_privately(socket)
  made = io.stat(socket)
  tasks.cancel_when(work, () => {
    tasks.each_index(max_clients, _ => serve_clients(listener))
    as_cleanup(() => remove_socket(socket, made)) catch e {
      logging.warn("can't remove the socket", [("reason", "{e}")])
    }
  })
}

// To set the mode afterward would leave a moment in which anyone could connect.
fn listen_privately(socket: Path) -> net.Conn {
  workers_umask = ProcessControl.umask(0o177)
  listener = net.listen_at(socket) catch e {
    _ = ProcessControl.umask(workers_umask)
    fail e
  }

  _ = ProcessControl.umask(workers_umask)
  listener
}

// Someone may have removed it already, and started another shedder there.
fn remove_socket(socket: Path, made: io.Stat?) {
  if made is some(ours) and io.stat(socket) is some(found) and found.is_same_file(ours) {
    match Fs.remove(:path(socket)) {
      :done => {}
      :failed(cause) => fail io.error(socket, cause)
      :timed_out | :canceled | :malformed => fail io.error(socket, :busy)
    }
  }
}

fn serve_clients(listener: net.Conn) {
  while listener.next_client() is :ok(client) {
    Clients.enter()
    serve_client(client) catch _ {}  // It has gone, or has been hung up on.
    Clients.leave()
  }
}

fn serve_client(client: net.Conn) {
  var lines = streams.LineReader.new_fail_fast(max_request_bytes)

  // Clients that ask for nothing make way, so that they can't keep the others out.
  if not tasks.cancel_on_wake(crowded, () => client.next_line(edit lines)) { return }
  request = Request.from_name(lines.line().utf8_lossy()) else return

  // This fails if the client has given up already, so its request isn't carried out.
  client.add("\n")
  answer = tasks.cancel_when(
    () => mailbox.call(Requests, request),
    () => while tasks.sleep(1s) is :woke {
      client.add("\n") catch _ { return }
    },
  )
  tasks.idle_write_timeout(max_silence, () => client.add("{json.encode(answer)}\n"))
}

// A crowded shedder may hang up before the request has reached it.
const max_tries = 10

pub data HungUp {}

pub HungUp is Shown {
  fn text(self) -> LogLine { "it hung up" }
}

// Fails if no shedder answers.
pub fn ask(socket: Path, request: Request) -> Answer {
  for _ in 0..max_tries {
    shedder = tasks.limit_waits(max_silence, () => net.connect_at(socket))
    reply = exchange(shedder, request) catch error.Error { cause: :gone, .. } { none }
    if reply is some(answer) { return answer }
  }

  fail HungUp {}
}

fn exchange(shedder: net.Conn, request: Request) -> Answer? {
  shedder.add("{request.name}\n")
  var lines = streams.LineReader.new(system.no_limit)
  while tasks.limit_waits(max_silence, () => shedder.next_line(edit lines)) {
    if not lines.line().is_empty() { return json.decode<Answer>(lines.line()) }
  }

  none
}
