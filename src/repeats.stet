// Waiting is silent, so a team may well type NEXT again, and a laptop may send one with its
// sign-in. Those lines are only read after its GO, so this keeps track of which had arrived before
// that.
import server/listener

// In bytes. It's well over what the system holds for a connection that isn't being read, and keeps
// a team that never stops sending within its connection's memory.
const max_read_ahead = 1 << 20

// `early_lines` counts the unread lines that arrived before the team's GO was sent.
pub type Repeats {
  early_lines: Size = 0,
  pub readonly is_line_early: Bool = false,  // This is about the line that was read last.
}

pub fn Repeats.new() -> Repeats { Repeats {} }

// Call it just before a GO is sent.
pub fn Repeats.begin(edit self, edit connection: listener.Connection) {
  // Otherwise the time in line would count toward the limit on reading one request.
  connection.mark_idle()

  // Nothing is read while the team's point or its sign-in is being saved.
  while connection.buffered_size() < max_read_ahead and Net.peek(connection.socket) is :has_input {
    // A team that has only closed its sending side still gets its replies.
    connection.fill_buffer() catch :closed { break }
  }

  @early_lines = connection.buffered().count(byte => byte == '\n')
}

// Call it for each line that's read.
pub fn Repeats.count_line(edit self) {
  @is_line_early = @early_lines > 0
  if @is_line_early { @early_lines -= 1 }
}

// No later NEXT repeats an earlier one, however early it arrived.
pub fn Repeats.end(edit self) { @early_lines = 0 }
