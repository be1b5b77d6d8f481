// Compares the line, its repeats and its points with a plain model, whatever the teams and the
// coordinator do.
import server/scenarios { power_loss, start, wait }
import ./helpers {
  Team, connect_base, connect_team, hang_up, load, receive, send, token_of, with_server,
}
import ./hiker { hiker }

with scenarios

// Reports are from point 0. A silence there leaves that point to a small second target, until it
// has a bearing on that.
table Typed | line: Str {
  next      | "NEXT"
  give_up   | "GIVEUP"
  bearing   | "BEARING 0 2 1800"
  silent    | "SILENT 0 1"
  blocked   | "BLOCKED 0"
}

type FewLines = List<Typed> where it.size <= 3

type Action =
  | types(Team, Typed)
  | connects_again(Team, typed: FewLines)
  | hang_up(Team)
  | add_point
  | remove_point
  | retry
  | unblock
  | power_cut

type Actions = List<Action> where it.size <= 24

// Point n is further from the hiker than point n - 1, so the best free point is the lowest. Each
// team has the lines that it's still to be answered for, and the replies that it should hear.
data Model {
  line: List<Team> = [],
  holders: List<Team?> = [],
  target_at_0: Int = 1,  // This is the one that point 0's team was sent for.
  has_bearing: Bool = false,
  has_silence: Bool = false,
  is_blocked: Bool = false,
  unanswered: List<List<Typed>> = List.filled(Team.all.size, List<Typed>()),
  replies: List<List<Text>> = List.filled(Team.all.size, List<Text>()),
}

fn Model.release(edit self, team: Team) {
  if @holders.find(team) is some(point) { @holders[point] = none }
}

fn Model.leave(edit self, team: Team) {
  @line.retain(other => other != team)
  @unanswered[Int(team)].clear()
}

// Answers the team's lines, until there are no more or it has to wait.
fn Model.answer(edit self, team: Team, were_typed_before_go: Bool) {
  var may_repeat = were_typed_before_go
  while not @line.has(team) and not @unanswered[Int(team)].is_empty() {
    held = @holders.find(team)
    match @unanswered[Int(team)].remove(0) {
      :next if may_repeat and held is some(point) => @replies[Int(team)].push(@orders_for(point))
      :next => {
        @release(team)
        @line.push(team)
      }
      :give_up => {
        @release(team)
        @replies[Int(team)].push("OK")
      }
      :bearing if held == 0 => {
        may_repeat = false
        @has_bearing = true
        @replies[Int(team)].push("OK 2")
      }
      :silent if held == 0 => {
        may_repeat = false
        @has_silence = true
        @replies[Int(team)].push("OK 1")
      }
      :blocked if held == 0 => {
        @release(team)
        @is_blocked = true
        @replies[Int(team)].push("OK")
      }
      :bearing | :silent | :blocked => @replies[Int(team)].push("ERR not_yours")
    }
  }
}

// The point and the target that the first team in line should be sent for.
fn Model.work(self) -> (Int, Int)? {
  for target in [1, 2] {
    is_0_useless = @is_blocked or if target == 1 { @has_silence } else { @has_bearing }
    for point, holder in @holders {
      if holder is none and not (point == 0 and is_0_useless) { return (point, target) }
    }
  }

  none
}

fn Model.send_teams(edit self) {
  while not @line.is_empty() and @work() is some((point, target)) {
    team = @line.remove(0)
    @holders[point] = team
    if point == 0 { @target_at_0 = target }
    @replies[Int(team)].push(@orders_for(point))
    @answer(team, were_typed_before_go: true)
  }
}

// If two waiting teams had each typed more than repeats, they could race to join the line again.
fn Model.could_race(self, team: Team, typed: [Typed]) -> Bool {
  typed.any(line => line is not :next) and Team.all.any(other => {
    other != team and @unanswered[Int(other)].any(earlier => earlier is not :next)
  })
}

// The reply to its sign-in.
fn Model.greeting(self, team: Team) -> Text {
  @holders.find(team).map(point => @orders_for(point)) else "OK"
}

fn place_of(point: Int) -> Text { "0 {1000 * (point + 1)}" }

fn Model.orders_for(self, point: Int) -> Text {
  "GO {point} {place_of(point)} {if point == 0 { @target_at_0 } else { 1 }}"
}

fn expect_agreement(actions: [Action]) {
  with_server(() => {
    var model = Model {}
    load([hiker, "TARGET 2 0 0 100 30 1"])
    for team in Team.all { expect connect_team(team.name) == "OK" }

    var connections = Team.all.map(team => Text(team.name))
    for step, action in actions {
      var heard = List.filled(Team.all.size, Text(""))
      match action {
        :types(team, typed) if model.line.has(team) and model.could_race(team, [typed]) => {}
        :types(team, typed) => {
          heard[Int(team)] = send(connections[Int(team)], typed.line)
          model.unanswered[Int(team)].push(typed)
          model.answer(team, were_typed_before_go: false)
        }
        :connects_again(team, typed) if model.could_race(team, typed) => {}
        :connects_again(team, typed) => {
          earlier = replace(edit connections[Int(team)], "{team.name}-{step}")
          lines = typed.map(it => "\n{it.line}").join("")
          heard[Int(team)] = send(connections[Int(team)], "TEAM {token_of(team.name)}{lines}")
          hang_up(earlier)
          model.leave(team)
          model.replies[Int(team)].push(model.greeting(team))
          model.unanswered[Int(team)] = typed
          model.answer(team, were_typed_before_go: true)
        }
        :hang_up(team) => {
          hang_up(replace(edit connections[Int(team)], team.name))
          wait(1s)
          expect connect_team(team.name) == "OK"
          model.release(team)
          model.leave(team)
        }
        :add_point => {
          load(["POINT {model.holders.size} {place_of(model.holders.size)}"])
          model.holders.push(none)
        }
        :remove_point => if model.holders.pop() is not none {
          load(["REMOVE POINT {model.holders.size}"])
          if model.holders.is_empty() { model.is_blocked = false }
        }
        :retry => {
          load(["RETRY 1"])
          model.has_silence = false
        }
        :unblock => {
          expect send("base", "UNBLOCK 0") == if model.is_blocked { "OK" } else { "ERR missing" }
          model.is_blocked = false
        }
        :power_cut => {
          power_loss()
          start([])
          connect_base()
          for team in Team.all {
            model.leave(team)
            connections[Int(team)] = team.name
            expect connect_team(team.name) == model.greeting(team)
          }
        }
      }

      model.send_teams()
      for team in Team.all {
        lines = heard[Int(team)].lines() + receive(connections[Int(team)]).lines()
        expect lines.map(line => Text(line.cut_text(" open ").0)) == model.replies[Int(team)]
        model.replies[Int(team)].clear()
      }
    }
  })
}

test "whatever teams and the coordinator do, the line agrees with a plain list" (actions: Actions) {
  set_time_limit(120s)

  // Random actions seldom make a line, so there's one to begin with.
  order: List<Team> = [:cat, :ann, :dan, :bob]
  expect_agreement(order.map(team => Action.types(team, :next)) + [:add_point] + actions)
}

test "whatever a team types while it waits, the line agrees with a plain list" {
  set_time_limit(120s)
  line: List<Action> = [:types(:ann, :next), :types(:bob, :next)]
  typed = List.filled_by(3, _ => Action.types(:ann, each(Typed.all)))
  expect_agreement(line + typed + [:add_point, :add_point, :types(:ann, :next), :retry, :unblock])
}

test "whatever a team sends with its sign-in, the line agrees with a plain list" {
  set_time_limit(120s)
  line: List<Action> = [:add_point, :types(:ann, :next), :types(:bob, :next)]
  sign_in = Action.connects_again(:ann, List.filled_by(3, _ => each(Typed.all)))
  expect_agreement(line + [sign_in, :add_point, :types(:ann, :next), :retry, :unblock])
}
