// Returns the points of teams that have disconnected. That's done in the background, so that it
// can be tried again for as long as the disk refuses it.
import error
import tasks
import server/listener
import ./engine
import ./refusal { Refusal }
import ./sessions { Session }

// How long a team has to sign in again after a restart, before it counts as disconnected.
const time_to_reconnect = 10m
const retry_delay = 1s
const departed = tasks.Notify.new()

pub shared port Departures = Pending { add, take_first }

pub type Pending { sessions: Deque<Session> = Deque() }

pub fn new() -> Pending { Pending {} }

fn Pending.add(edit self, session: Session) {
  @sessions.push_back(session)
  departed.wake_all()
}

fn Pending.take_first(edit self) -> Session? { @sessions.pop_front() }

// A team's connection owns one of these, which is dropped however that ends, even in a panic.
pub unique type Presence { pub readonly session: Session } cleanup depart(session)

pub fn Presence.new(team: Str) -> Presence { Presence { session: Session(team) } }

fn depart(session: Session) {
  // When it's the server that hangs up, the team keeps its point for the next start.
  if not listener.is_stopping() { Departures.add(session) }
}

// Runs until it's canceled. `interrupted` has the sessions that were open when the server last
// ended.
pub fn return_points(interrupted: [Session]) {
  _ = tasks.all(end_departed, () => {
    if tasks.sleep(time_to_reconnect) is :woke {
      for session in interrupted { Departures.add(session) }
    }
  })
}

fn end_departed() {
  while departed.wait_for_item(() => Departures.take_first()) is :ok(session) {
    while not try_to_end(session) and tasks.sleep(retry_delay) is :woke {}
  }
}

// Returns false if it should be tried again.
fn try_to_end(session: Session) -> Bool {
  claim before engine.execute(command) { command == :team(session, :disconnect) }
  claim engine.execute called

  _ = engine.execute(:team(session, :disconnect)) catch e {
    return match e {
      Refusal(_) => true  // The team has signed in again, and its point goes with the new session.
      error.Error(_) => false
    }
  }

  true
}
