// The line of idle teams, which is first come, first served. It's kept in memory, since a team is
// only in it while its connection waits.
import error
import tasks
import server/listener
import server/state_machine
import server/waiters
import ./engine
import ./refusal { Refusal }
import ./sessions { Session }

const key = "points"
const retry_delay = 1s
const line_started = tasks.Notify.new()

pub shared port Line = Queue { answer, set_has_work, wake_first }

// `has_work` follows the engine, a little behind it, and only says when the first team should ask.
pub type Queue { waiting: waiters.Waiters = waiters.Waiters.new(), has_work: Bool = false }

pub fn new() -> Queue { Queue {} }

// Taking a point waits for the disk, so one team that overlapped with another could pass it. Teams
// therefore go one at a time, and even one that finds the line empty joins it.
fn Queue.available(self) -> Size {
  if @has_work and @waiting.count() > 0 { 1 } else { 0 }
}

fn Queue.answer(edit self, query: waiters.Query) -> waiters.Reply {
  was_empty = @waiting.count() == 0
  available = @available()
  reply = @waiting.answer(query, _ => available)

  // A team would miss a wake from its own task, since it hasn't begun to wait yet.
  if was_empty and @waiting.count() > 0 { line_started.wake_all() }
  reply
}

fn Queue.set_has_work(edit self, has_work: Bool) {
  @has_work = has_work
  @wake_first()
}

fn Queue.wake_first(edit self) { @waiting.wake(key, @available()) }

// Wakes the first team in line whenever there's work for it, until it's canceled.
pub fn keep_moving() {
  _ = tasks.all(follow_engine, () => {
    while line_started.wait() is :woke { Line.wake_first() }
  })
}

fn follow_engine() {
  while not tasks.is_canceled() {
    _ = state_machine.on_change().watch(watch => {
      has_work = engine.has_work() catch _ { return watch.wait(retry_delay) }
      Line.set_has_work(has_work)
      watch.wait()
    })
  }
}

type Turn = sent(reply: Text) | refused(Refusal) | failed(error.Error)

// Waits in line until the team is sent to a point, and returns the reply that says where.
pub fn wait_for_point(edit connection: listener.Connection, session: Session) -> Text {
  connection.flush()
  turn = waiters.wait_in_queue(
    edit connection,
    [key],
    forever,
    waiters.WaitOptions {},
    query => Line.answer(query),
    _ => take_turn(session),
  ) else fail listener.EndReason.draining

  match take turn {
    :sent(reply) => reply
    :refused(reason) => fail reason
    :failed(failure) => fail failure
  }
}

// Returns none if the team should keep its place and try again.
fn take_turn(session: Session) -> Turn? {
  reply = engine.execute(:team(session, :assign)) catch e {
    match e {
      Refusal(:no_work) => return none
      Refusal(reason) => return :refused(reason)
      error.Error(failure) if failure.had_no_effect() => {
        _ = tasks.sleep(retry_delay)
        return none
      }
      error.Error(failure) => return :failed(failure)
    }
  }

  :sent(reply)
}
