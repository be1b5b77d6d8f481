// Compares a target with a plain list of its bearings, whatever is reported, removed or changed.
import server/scenarios { power_loss, start }
import ../field { valley }
import ../geometry { Bearing, Place }
import ../report
import ../target { Goal }
import ../tasking { Tasking }
import ../triangulation { Sighting }
import ./helpers { Team, connect_base, connect_team, load, send, send_out, with_server }
import ./hiker { hiker }

with scenarios

// Each team stands at one of these, which are in the order of a listing. An honest bearing points
// at the origin.
const posts = [
  Sighting { from: Place { east: -1000, north: 0 }, bearing: 900 },
  Sighting { from: Place { east: 0, north: -900 }, bearing: 0 },
  Sighting { from: Place { east: 0, north: 950 }, bearing: 1800 },
  Sighting { from: Place { east: 2000, north: -2000 }, bearing: 3150 },
]

type LikelyGoal = Int where 1 <= it <= 7500  // The hiker's size starts at 7072.
type Step = honest(Team) | wild(Team, Bearing) | take_back(Team) | goal(LikelyGoal) | power_cut
type Steps = List<Step> where it.size <= 16

// The hiker's line, in a tasking that has never had any other bearing or goal. It's none if the
// hiker would close there before it had them all.
fn line_from_scratch(sightings: [Sighting], goal: Goal) -> Text? {
  var tasking = Tasking()
  tasking.add_target(1, valley, goal)
  for sighting in sightings {
    tasking.add_point(1, sighting.from)
    _ = try tasking.assign("ann")
    tasking.accept_bearing("ann", 1, 1, sighting.bearing)
    tasking.remove_point(1)
  }

  report.target(tasking, 1)
}

test "whatever is reported and changed, a target comes from just its listed bearings and last goal" (
  steps: Steps,
) {
  set_time_limit(120s)
  with_server(() => {
    load([hiker])
    for point, post in posts {
      load(["POINT {point} {post.from.east} {post.from.north}"])
      expect send_out(Team.all[point].name).starts_with("GO {point} ")
    }

    points = send("base", "POINTS")
    var angles = List<Bearing?>.filled(posts.size, none), is_closed = false
    var goal: Goal = 200
    for step in steps {
      match step {
        :honest(team) | :wild(team, _) => {
          angle = if step is :wild(_, wild) { wild } else { posts[Int(team)].bearing }
          reply = send(team.name, "BEARING {Int(team)} 1 {angle}")
          if is_closed { expect reply == "ERR closed" } else { angles[Int(team)] = angle }
        }
        :take_back(team) => {
          Place { east, north } = posts[Int(team)].from
          reply = send("base", "REMOVE BEARING 1 {east} {north}")
          expect reply.starts_with(if angles[Int(team)] is none { "ERR missing" } else { "OK 1 " })
          angles[Int(team)] = none
        }
        :goal(meters) => {
          load(["GOAL 1 {meters}"])
          goal = meters
        }
        :power_cut => {
          power_loss()
          start([])
          connect_base()
          for team in Team.all {
            expect connect_team(team.name).starts_with("GO {Int(team)} ")
          }
        }
      }

      kept = Team.all.filter_map(team => {
        Sighting { from: posts[Int(team)].from, bearing: try angles[Int(team)] }
      })

      lines = kept.map(it => "\n{it.from.east} {it.from.north} {it.bearing}")
      expect send("base", "BEARINGS 1") == "OK {kept.size}{lines.join("")}"
      targets = send("base", "TARGETS")
      expect targets.contains(" goal {goal} ")
      if line_from_scratch(kept, goal) is some(line) { expect targets == "OK 1\n{line}" }
      is_closed = targets.contains(" closed ")
    }

    expect send("base", "POINTS") == points
  })
}
