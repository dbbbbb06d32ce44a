// What a scene does to the server, as a sensor or as the owner, and how it reads the replies.
import server/scenarios { power_loss, start, udp_connect_to, write_bytes }

pub const token = "a-token-for-the-tests"

// Every scene begins at this second.
pub const noon = 1_800_010_800  // 2027-01-15 12:00 in the Netherlands

// Sends readings with the right token. Returns the reply, which is empty if there wasn't one.
pub fn send(lines: Str, board: Str = "board", timeout: Duration = 10s) -> Text {
  udp_connect_to(board, 8091)
  write_bytes(board, "{token} {lines}", timeout).bytes().utf8_lossy().trim_end()
}

// Returns the reply, which is empty if there wasn't one.
pub fn ask(request: Str, connection: Str = "owner", timeout: Duration = 10s) -> Text {
  write_bytes(connection, "{request}\n", timeout).bytes().utf8_lossy().trim_end()
}

// The power fails, and the server starts again on a sound disk. Connections don't survive that.
pub fn restart() {
  power_loss()
  scenarios.set_disk_fault(:ok)
  start([])
}

// Returns the words that follow `label` on the first line that begins with it.
pub fn line_of(reply: Str, label: Str) -> Text {
  line = reply.lines().first_where(line => line.starts_with(label)) else return reply
  line[label.size..].words().list().join(" ")
}

// Returns what follows a comparison's table: the verdict or the line about the COP, and then any
// warnings. The table has a heading and six rows, after the line that names the note, if any.
pub fn after_table(reply: Str) -> List<Text> {
  heading = if reply.starts_with("== ") { 1 } else { 0 }
  reply.lines()[heading + 7..].map(line => "{line}")
}
