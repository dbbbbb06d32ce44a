// Dates the sensors' datagrams as they arrive, and sends their replies. It needs a thread of its
// own, since a slow disk can hold up every task on the store's. And it never waits for room, since
// a datagram that sat in the socket would be dated late.
import cores
import net
import queue { Queue }
import settings
import tasks
import server/auth
import server/config
import ./calendar

const max_datagram_size = 65_535  // This is all that UDP can carry.

// While this much waits for the disk, other datagrams are dropped unconfirmed. It's twice what the
// socket holds, and enough for ten minutes of six sensors that report every second.
const max_waiting_bytes = 4 << 20
const bytes_per_datagram = 1_024  // Each counts for this much more than its lines.
const max_waiting_datagrams = max_waiting_bytes / bytes_per_datagram

const whitespace = ascii_set(" \t\r\n")

// A datagram's token ends at the first whitespace, so no sensor could send one that has any.
pub fn read_token() -> config.Tokens {
  if settings.secret("SENSOR_TOKEN") is some(token)
      and token.expose().find_in(whitespace) is not none {
    fail settings.invalid("SENSOR_TOKEN", "it can't have a space, a tab or a line break")
  }

  config.token_from_env("SENSOR_TOKEN", "sensors")
}

// It had the right token, and `lines` is what followed that.
pub data Datagram { sender: net.Peer, lines: List<u8>, arrived: Int }

fn Datagram.weight(self) -> Int { @lines.size + bytes_per_datagram }

pub data Reply { to: net.Peer, text: Text }

// The thread's one job is to call `run`.
pub type Job = run

pub locked port Thread = cores.Crew<Job>

// The queues between the two threads.
pub locked port Exchange = Queues { opening, arrivals, replies }

pub type Queues {
  until_open: Queue<Bool>,  // Nothing is put in this one. It's closed once the socket is open.
  waiting: Queue<Datagram>,
  waiting_bytes: Int = 0,
  unsent: Queue<Reply>,
}

pub fn Queues.new() -> Queues {
  Queues {
    until_open: Queue.new(1),
    waiting: Queue.new(max_waiting_datagrams),
    unsent: Queue.new(max_waiting_datagrams),
  }
}

fn Queues.opening(edit self, take request: queue.Request<Bool>) -> queue.Response<Bool> {
  @until_open.handle(request)
}

fn Queues.arrivals(edit self, take request: queue.Request<Datagram>) -> queue.Response<Datagram> {
  if request is :put(datagram) {
    if datagram.weight() > max_waiting_bytes - @waiting_bytes { return :closed }
    @waiting_bytes += datagram.weight()
  }

  response = @waiting.handle(request)
  if response is :ok(datagram) { @waiting_bytes -= datagram.weight() }
  response
}

fn Queues.replies(edit self, take request: queue.Request<Reply>) -> queue.Response<Reply> {
  @unsent.handle(request)
}

// ## On the socket's thread

// Runs until `close` is called.
pub fn run(address: net.Address, tokens: config.Tokens) {
  socket = net.listen_udp(address.host, address.port) catch failure {
    Log.line("error: {failure}")
    tasks.quit(1)
  }

  queue.close<Bool>(Exchange.opening)
  tasks.cancel_when(() => send_replies(socket), () => receive_datagrams(socket, tokens))
}

fn receive_datagrams(socket: net.Socket, tokens: config.Tokens) {
  var bytes = List<u8>()
  loop {
    bytes.clear()
    match Udp.receive(socket, edit bytes, max_datagram_size) {
      :ok(_, sender) => admit(sender, bytes, tokens)
      :refused | :timed_out => {}
      :closed | :canceled | :malformed => break
    }
  }

  if not tasks.is_canceled() {
    Log.line("the sensors' socket failed")
    tasks.quit(1)
  }
}

fn admit(sender: net.Peer, bytes: [u8], tokens: config.Tokens) {
  arrived = calendar.now()

  // A stranger gets no reply, since a sender's address can be forged, and takes up no room.
  token_size = bytes.find_in(whitespace) else bytes.size
  token = bytes[..token_size].utf8() else return
  if auth.verify_token_text(token, tokens) is none { return }

  _ = queue.try_put(Exchange.arrivals, Datagram { sender, lines: bytes[token_size..], arrived })
}

fn send_replies(socket: net.Socket) {
  while queue.pop<Reply>(Exchange.replies) is :ok(next) {
    _ = Udp.reply(socket, next.to, "{next.text}\n")
  }
}

// ## On the store's thread

// Starts the socket's thread, and returns once the socket is open.
pub fn open() {
  if not Thread.start(:run) { panic("the system refused a thread for the sensors") }
  _ = queue.pop<Bool>(Exchange.opening)
}

pub fn next_datagram() -> tasks.Next<Datagram> { queue.pop(Exchange.arrivals) }

pub fn reply(to: net.Peer, take text: Text) { _ = queue.put(Exchange.replies, Reply { to, text }) }

pub fn close() { queue.close<Reply>(Exchange.replies) }
