// Both ends of the socket, on a simulated network. test/control_socket.sh uses a real one.
import fake_net { FakeNet, Network }
import system { Disks, FakeDisk, FakeLog }
import unix { FakeProcess, Process }

with Fs, Disk, Disks, FileInfo, FileControl = FakeDisk.new(),
  Process, ProcessControl = FakeProcess {},
  Network = fake_net.new_fake_network(fake_net.no_faults),
  Net = FakeNet {},
  Requests = mailbox.new(),
  Log = FakeLog.new()

const farm: Answer = :status([WorkerStatus { worker: "a \"b\"\n", priority: -1, state: :held }])

// Runs `clients` against an event loop that takes this long over each request.
fn serve_for(delay: Duration, clients: concurrent fn()) {
  serve_during(
    "socket",
    () => tasks.cancel_when(
      () => mailbox.serve(Requests, _ => {
        _ = tasks.sleep(delay)
        farm
      }),
      clients,
    ),
  )
}

fn is_answered() -> Bool {
  (ask("socket", :status) catch _ { return false }) == farm
}

fn connect() -> net.Conn {
  net.connect_at("socket") catch e { panic("can't connect: {e}") }
}

test "a client is answered, however busy the shedder is, until the socket is removed" {
  serve_for(each(0s, 5m), () => { expect is_answered() })
  expect not io.exists("socket") and not is_answered()
}

test "clients that ask at the same time are all answered" {
  serve_for(10ms, () => tasks.each_index(30, _ => { expect is_answered() }))
}

test "clients that ask for nothing, or for nonsense, keep nobody waiting" {
  count = each(1, 7, 8, 9, 40)
  sent = each("", "stat", "restart\n", "x".repeat(100))
  serve_for(0s, () => {
    var others = List<net.Conn>()
    for at in 0..count {
      others.push(connect())
      others[at].add(sent) catch _ {}
    }

    began = Clock.monotonic()
    expect is_answered() and Clock.monotonic() - began < 1s and others.size == count
  })
}

test "a client gives up on a listener that says nothing" {
  _listener = net.listen_at("socket")
  began = Clock.monotonic()
  expect not is_answered() and (Clock.monotonic() - began).seconds() == 10
}
