// Which connection speaks for each team. A laptop that loses its link may connect again before the
// server has noticed, so a team's latest session replaces any earlier one.
import bytes { Bytes }

pub data Session { team: Text, id: Int }
pub Session is Bytes

pub fn Session.new(team: Str) -> Session { Session { team, id: Random.below(1 << 62) } }

pub type Sessions { latest: Map<Text, Int> = Map() }
pub Sessions is Bytes

pub fn Sessions.new() -> Sessions { Sessions {} }

pub spec fn Sessions.id_of(self, team: Str) -> Int? { @latest.get(team) }

pub fn Sessions.begin(edit self, session: Session) { @latest[session.team] = session.id }

pub fn Sessions.is_latest(self, session: Session) -> Bool {
  @latest.get(session.team) == session.id
}

pub fn Sessions.end(edit self, team: Str) { @latest.swap_remove(team) }

pub fn Sessions.list(self) -> List<Session> {
  claim every team, id in @latest {
    result.any(session => session.team == team and session.id == id)
  }

  @latest.map((team, id) => Session { team, id })
}
