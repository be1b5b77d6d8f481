// The rule for a repeated NEXT. Waiting is silent, so a team may well type NEXT again, and a laptop
// may send one with its sign-in. A line is *early* if it arrived before the team's GO was sent, and
// an early NEXT gets that GO again, unless the team has reported or lost its point since.
import server/listener
import ./engine
import ./line
import ./reply { Reply }
import ./sessions { Session }

// In bytes. It's well over what the system holds for a connection that isn't being read, and keeps
// a team that never stops sending within its connection's memory.
const max_read_ahead = 1 << 20

// Lines are answered in order, each with one reply, so the early ones are the next `early_lines`.
pub type Repeats { early_lines: Size = 0 }

pub fn Repeats.new() -> Repeats { Repeats {} }

// This is about the line that's being answered.
pub fn Repeats.is_line_early(self) -> Bool { @early_lines > 0 }

pub fn Repeats.answer_next(self, edit connection: listener.Connection, session: Session) -> Reply {
  claim if not @is_line_early() {
    line.wait_for_point(session: session) called
      and if succeeds { line.wait_for_point(session: session) returned result }
  }

  // A NEXT that came before the team's GO is answered with its orders, if it still has a point.
  claim if @is_line_early() and succeeds {
    (engine.find_orders(session) returned some(result.text) and result.kind is :repeated_orders)
      or line.wait_for_point(session: session) returned result
  }

  // It can't cost the team that point, or a place in line.
  claim before line.wait_for_point(_, waiting) {
    not @is_line_early() or last engine.find_orders(waiting) returned none
  }

  claim before engine.execute { not @is_line_early() or engine.find_orders returned none }

  if @is_line_early() and engine.find_orders(session) is some(orders) {
    return Reply(orders, :repeated_orders)
  }

  line.wait_for_point(edit connection, session)
}

// Sends a team's reply, which decides which of its later lines are early.
pub fn Repeats.send_reply(edit self, edit connection: listener.Connection, reply: Reply) {
  match reply.kind {
    :orders => @early_lines = count_arrived_lines(edit connection)
    :accepted_report => @early_lines = 0  // It has done what it was sent for.
    :repeated_orders | :other => if @is_line_early() { @early_lines -= 1 }
  }

  connection.send("{reply.text}\n")

  // A NEXT that arrives from now on is a new request, so a GO can't be held back for a batch.
  if reply.kind is :orders | :repeated_orders { connection.flush() }
}

// Counts the whole lines that have reached the server, and haven't been read yet.
fn count_arrived_lines(edit connection: listener.Connection) -> Size {
  // Otherwise the time in line would count toward the limit on reading one request.
  connection.mark_idle()

  // Nothing is read while the team's point or its sign-in is being saved.
  while connection.buffered_size() < max_read_ahead and Net.peek(connection.socket) is :has_input {
    // A team that has only closed its sending side still gets its replies.
    connection.fill_buffer() catch :closed { break }
  }

  connection.buffered().count(byte => byte == '\n')
}
