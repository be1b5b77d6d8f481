// The line of idle teams, which is first come, first served. It's kept in memory, since a team is
// only in it while its connection waits.
import error
import tasks
import server/listener
import server/state_machine
import server/waiters
import ./engine
import ./refusal { Refusal }
import ./reply { Reply }
import ./sessions { Session }
import ./turns { Ticket, Turns }

const retry_delay = 1s

pub shared port Line = Queue { join, leave, is_turn_of, answer, set_has_work }

// `turns` has the order. Each ticket waits in `waiting` under a key of its own, which has an item
// when it's that ticket's turn. `has_work` follows the engine, a little behind it, and only says
// when the first team should ask.
pub type Queue {
  turns: Turns = Turns(),
  waiting: waiters.Waiters = waiters.Waiters.new(),
  has_work: Bool = false,
}
  claim every method except [join, leave] { identical(@turns, old @turns) }

pub fn new() -> Queue { Queue {} }

fn key_of(ticket: Ticket) -> Text { "{ticket}" }

fn Queue.join(edit self) -> Spot {
  claim @turns.waiting == old @turns.waiting + [result.ticket]

  Spot { ticket: @turns.join() }
}

fn Queue.leave(edit self, ticket: Ticket) {
  claim @turns.waiting == (old @turns.waiting).filter(other => other != ticket)

  @turns.leave(ticket)
  @wake_first()
}

// Taking a point waits for the disk, so one team that overlapped with another could pass it. Teams
// therefore go one at a time, and each is in line until it has its point.
fn Queue.is_turn_of(self, ticket: Ticket) -> Bool {
  claim result == (@has_work and @turns.is_first(ticket))

  @has_work and @turns.first() == ticket
}

fn Queue.answer(edit self, ticket: Ticket, query: waiters.Query) -> waiters.Reply {
  available: Size = if @is_turn_of(ticket) { 1 } else { 0 }
  @waiting.answer(query, _ => available)
}

fn Queue.set_has_work(edit self, has_work: Bool) {
  @has_work = has_work
  @wake_first()
}

fn Queue.wake_first(edit self) {
  if @has_work and @turns.first() is some(ticket) { @waiting.wake(key_of(ticket), 1) }
}

// A team's place in line, which it leaves however its wait ends, even in a panic.
pub unique type Spot { ticket: Ticket } cleanup Line.leave(ticket)

// Wakes the first team in line whenever there's work for it, until it's canceled.
pub fn keep_moving() {
  while not tasks.is_canceled() {
    _ = state_machine.on_change().watch(watch => {
      has_work = engine.has_work() catch _ { return watch.wait(retry_delay) }
      Line.set_has_work(has_work)
      watch.wait()
    })
  }
}

type Turn = sent(Reply) | refused(Refusal) | failed(error.Error)

// The team has been told that it's first, and hasn't left since. Nobody can have got ahead of it.
pub spec fn has_turn() -> Bool {
  Line.leave never called
    and any Line.join returned spot { Line.is_turn_of(spot.ticket) returned true }
}

// Returns the team's point, and waits in line until it's sent to another. The result is the reply
// that says where.
pub fn wait_for_point(edit connection: listener.Connection, session: Session) -> Reply {
  // The team takes one place, and asks for a point only at its turn, once it has returned its last.
  claim Line.join.calls.size <= 1
  claim before engine.execute(command) {
    command == :team(session, :release)
      or (command == :team(session, :assign)
        and has_turn()
        and engine.execute(:team(session, :release)) returned _)
  }

  claim if succeeds { engine.execute(:team(session, :assign)) returned result }

  // A client that isn't reading doesn't hold up the line, since it joins after its replies are
  // sent.
  claim before Line.join { listener.Connection.flush returned _ }

  // It joins before it waits for the disk, so that its place is from when it asked.
  claim before engine.execute { Line.join returned _ }

  connection.flush()
  spot = Line.join()
  _ = engine.execute(:team(session, :release))
  turn = waiters.wait_in_queue(
    edit connection,
    [key_of(spot.ticket)],
    forever,
    waiters.WaitOptions {},
    query => Line.answer(spot.ticket, query),
    _ => take_turn(session, spot.ticket),
  ) else fail listener.EndReason.draining

  match take turn {
    :sent(reply) => reply
    :refused(reason) => fail reason
    :failed(failure) => fail failure
  }
}

// Returns none if the team should keep its place and try again.
fn take_turn(session: Session, ticket: Ticket) -> Turn? {
  // The wait has checked this too, but the order is only proved by checking it here.
  if not Line.is_turn_of(ticket) { return none }
  reply = engine.execute(:team(session, :assign)) catch e {
    match e {
      Refusal(:no_work) => return none
      Refusal(reason) => return :refused(reason)
      error.Error(failure) if failure.had_no_effect() => {
        _ = tasks.sleep(retry_delay)
        return none
      }
      error.Error(failure) => return :failed(failure)
    }
  }

  :sent(reply)
}
