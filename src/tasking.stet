// The tasking and its rules. Nothing here waits or uses a port.
import bytes { Bytes }
import ./geometry { Bearing, Place, PointNumber }
import ./refusal { Refusal }
import ./target { Goal, Target }
import ./triangulation { Search }

const max_points = 10_000
const max_targets = 1_000

pub type TargetNumber = Int where 0 <= it

// Where a team has been sent, and the target that it was sent there for.
pub data Assignment { point: PointNumber, target: TargetNumber }

pub type Tasking {
  pub readonly points: Map<PointNumber, Place> = Map(),
  pub readonly targets: Map<TargetNumber, Target> = Map(),
  pub readonly assignments: Map<Text, Assignment> = Map(),  // These are by the team's name.
  // Each has the team that couldn't reach it.
  pub readonly blocked: Map<PointNumber, Text> = Map(),
}
  claim every _, assignment in @assignments { @points.has(assignment.point) }
  claim every point, _ in @blocked { @points.has(point) }

  // No team has a blocked point.
  claim every _, assignment in @assignments { not @blocked.has(assignment.point) }

  // No point is given to two teams at once.
  // allow(slow-guard): there's at most one assignment for each team in TEAMS.
  claim every team, assignment in @assignments {
    every other_team, other in @assignments {
      team == other_team or assignment.point != other.point
    }
  }

  // A closed target stays just as it is, until it or one of its bearings is removed, or it's given
  // a goal.
  claim every method except [remove_bearing, set_goal] {
    every number, before in old @targets {
      if before.is_within_goal() and @targets.get(number) is some(now) { identical(now, before) }
    }
  }

  // A number doesn't come to mean another target while a team has orders that name it.
  claim every method {
    every _, held in old @assignments {
      if @targets.get(held.target) is some(now) {
        (old @targets).get(held.target) is some(before) and now.has_same_search(before)
      }
    }
  }

  // A target keeps its goal until it's given another.
  claim every method except [set_goal] {
    every number, before in old @targets {
      if @targets.get(number) is some(now) { now.goal == before.goal }
    }
  }

pub Tasking is Bytes { is_saved = true }

pub fn Tasking.new() -> Tasking { Tasking {} }

// ## Loading

// Nothing else has changed, except that this point is no longer held or blocked.
pub spec fn Tasking.differs_only_in_point(self, before: Tasking, number: PointNumber) -> Bool {
  keeps_points = every other: PointNumber {
    other == number or @points.get(other) == before.points.get(other)
  }

  keeps_teams = every team: Text {
    held = before.assignments.get(team)
    if held?.point == number { not @assignments.has(team) } else { @assignments.get(team) == held }
  }

  keeps_points
    and keeps_teams
    and @keeps_other_blocks(before, number)
    and not @blocked.has(number)
    and identical(@targets, before.targets)
}

spec fn Tasking.keeps_other_blocks(self, before: Tasking, number: PointNumber) -> Bool {
  every other: PointNumber {
    other == number or @blocked.get(other) == before.blocked.get(other)
  }
}

pub spec fn Tasking.differs_only_in_target(self, before: Tasking, number: TargetNumber) -> Bool {
  identical(@points, before.points)
    and identical(@assignments, before.assignments)
    and identical(@blocked, before.blocked)
    and every other: TargetNumber {
      other == number or identical(@targets.get(other), before.targets.get(other))
    }
}

pub fn Tasking.add_point(edit self, number: PointNumber, place: Place) {
  claim succeeds == (not (old @points).has(number) and old @points.size < 10_000)
  claim if succeeds { @points.get(number) == place and @is_free(number) }
  claim if fails { identical(self, old self) }
  claim if succeeds { @differs_only_in_point(old self, number) }

  if @points.has(number) { fail Refusal.exists }
  if @points.size >= max_points { fail Refusal.full }
  @points[number] = place
}

// No target has the number, and no team is still out for one that had it.
pub spec fn Tasking.is_unused(self, number: TargetNumber) -> Bool {
  not @targets.has(number) and every _, held in @assignments { held.target != number }
}

pub fn Tasking.add_target(edit self, number: TargetNumber, search: Search, goal: Goal) {
  claim succeeds == ((old self).is_unused(number) and old @targets.size < 1_000)
  claim if succeeds { @targets[number].is_new(search, goal) }
  claim if fails { identical(self, old self) }
  claim @differs_only_in_target(old self, number)

  if @targets.has(number) { fail Refusal.exists }
  if @assignments.any((_, held) => held.target == number) { fail Refusal.busy }
  if @targets.size >= max_targets { fail Refusal.full }
  @targets[number] = Target(search, goal)
}

// A team that was sent there is left without a point. Bearings from there still count.
pub fn Tasking.remove_point(edit self, number: PointNumber) {
  claim succeeds == (old @points).has(number)
  claim not @points.has(number)
  claim if fails { identical(self, old self) }
  claim @differs_only_in_point(old self, number)

  if not @points.has(number) { fail Refusal.missing }
  @assignments.retain((_, assignment) => assignment.point != number)
  @blocked.swap_remove(number)
  @points.swap_remove(number)
}

// Teams that were sent for it keep their points, where they may hear other targets.
pub fn Tasking.remove_target(edit self, number: TargetNumber) {
  claim succeeds == (old @targets).has(number)
  claim not @targets.has(number)
  claim if fails { identical(self, old self) }
  claim @differs_only_in_target(old self, number)

  if not @targets.has(number) { fail Refusal.missing }
  @targets.swap_remove(number)
}

// The target has this goal, and nothing else has changed.
pub spec fn Tasking.has_set_goal(self, before: Tasking, target: TargetNumber, goal: Goal) -> Bool {
  @differs_only_in_target(before, target)
    and before.targets.get(target) is some(was)
    and @targets.get(target) is some(now)
    and now.has_taken_goal(was, goal)
}

// The target may be open or closed.
pub fn Tasking.set_goal(edit self, target: TargetNumber, goal: Goal) {
  claim succeeds == (old @targets).has(target)
  claim if succeeds { @has_set_goal(old self, target, goal) }
  claim if fails { identical(self, old self) }

  edit found = @targets.get(target) else fail Refusal.missing
  found.set_goal(goal)
}

// ## Choosing a point

spec fn Tasking.is_free(self, point: PointNumber) -> Bool {
  @points.has(point)
    and not @blocked.has(point)
    and every _, assignment in @assignments { assignment.point != point }
}

// It holds however little the point is predicted to gain.
pub spec fn Tasking.can_help(self, point: PointNumber, number: TargetNumber) -> Bool {
  @points.get(point) is some(place)
    and not @blocked.has(point)
    and @targets.get(number) is some(target)
    and not target.is_within_goal()
    and not target.bearings.has(place)
    and not target.silences.sorted.has(place)
}

spec fn Tasking.has_work_for(self, target: TargetNumber) -> Bool {
  any point, _ in @points { @is_free(point) and @can_help(point, target) }
}

pub spec fn Tasking.has_work_for_any_target(self) -> Bool {
  any target, _ in @targets { @has_work_for(target) }
}

// A free point can help it. Every other such target has a smaller ellipse, or the same and a higher
// number.
spec fn Tasking.is_worst(self, number: TargetNumber) -> Bool {
  @targets.get(number) is some(worst)
    and @has_work_for(number)
    and every other_number, other in @targets {
      if @has_work_for(other_number) {
        other.size < worst.size or (other.size == worst.size and number <= other_number)
      }
    }
}

// It's free and can help. Every other such point would leave a larger ellipse, or the same and has
// a higher number.
spec fn Tasking.is_best(self, point: PointNumber, target: TargetNumber) -> Bool {
  @is_free(point) and @can_help(point, target) and every other, place in @points {
    if @is_free(other) and @can_help(other, target) {
      size = @targets[target].predicted_size(@points[point])
      other_size = @targets[target].predicted_size(place)
      size < other_size or (size == other_size and point <= other)
    }
  }
}

pub spec fn Tasking.is_right_choice(self, chosen: Assignment) -> Bool {
  @is_worst(chosen.target) and @is_best(chosen.point, chosen.target)
}

fn Tasking.open_targets(self) -> List<TargetNumber> {
  claim every number in result { @is_open(number) }
  claim every number, _ in @targets {
    if @is_open(number) { result.has(number) }
  }

  @targets.keys().filter(number => @targets[number].status() is :open)
}

fn Tasking.free_points(self) -> List<PointNumber> {
  claim every point in result { @is_free(point) }
  claim every point, _ in @points {
    if @is_free(point) { result.has(point) }
  }

  held = Set.of(@assignments.values().map(assignment => assignment.point))
  @points.keys().filter(point => not held.has(point) and not @blocked.has(point))
}

// They're sorted, and each is there once, however many points share it.
fn Tasking.places_of(self, points: [PointNumber]) -> List<Place> {
  claim every point in points { @points.get(point) is some(place) and result.has(place) }
  claim every place in result {
    any point in points { @points.get(point) == place }
  }

  places = Set.of(points.map(point => @points[point]))
  places.keys().sorted_by(place => (place.east, place.north))
}

fn Tasking.worst_target(self) -> TargetNumber? {
  claim (result is not none) == @has_work_for_any_target()
  claim if result is some(number) { @is_worst(number) }

  open = @open_targets()
  worst = try open.min_by(number => (-@targets[number].size, number))
  free = @free_points()

  // This is the usual case, and saves sorting.
  if free.any(point => not @targets[worst].was_tried_from(@points[point])) { return worst }

  places = @places_of(free)
  prove every number in open {
    @has_work_for(number) == not @targets[number].has_reports_from(places)
  }

  open
    .sorted_by(number => (-@targets[number].size, number))
    .first_where(number => not @targets[number].was_tried_from_all(places))
}

fn Tasking.best_point(self, number: TargetNumber) -> PointNumber? {
  proved require @has_work_for(number)
  claim result is some(point) and @is_best(point, number)

  // A point is only chosen once each rival has a prediction, so that claim leaves none out.
  claim every point, place in @points {
    if @is_free(point) and @can_help(point, number) {
      @targets[number].predicted_size(place) returns _
    }
  }

  target = @targets[number]
  @free_points()
    .filter(point => not target.was_tried_from(@points[point]))
    .min_by(point => (target.predicted_size(@points[point]), point))
}

// Whether a team that asked now would be sent somewhere.
pub fn Tasking.has_work(self) -> Bool {
  claim result == @has_work_for_any_target()

  @worst_target() is not none
}

// It's open, and no point can help it, whether that's free or held.
spec fn Tasking.is_stalled(self, target: TargetNumber) -> Bool {
  @is_open(target) and every point, _ in @points { not @can_help(point, target) }
}

pub fn Tasking.stalled_targets(self) -> List<TargetNumber> {
  claim every target in result { @is_stalled(target) }
  claim every target, _ in @targets {
    if @is_stalled(target) { result.has(target) }
  }

  places = @places_of(@points.keys().filter(point => not @blocked.has(point)))
  prove every number, target in @targets {
    if @is_open(number) { @is_stalled(number) == target.has_reports_from(places) }
  }

  @open_targets().filter(number => @targets[number].was_tried_from_all(places))
}

// ## Sending teams out

pub spec fn Tasking.differs_only_for(self, before: Tasking, team: Str) -> Bool {
  identical(@points, before.points)
    and identical(@targets, before.targets)
    and identical(@blocked, before.blocked)
    and @keeps_other_teams(before, team)
}

spec fn Tasking.keeps_other_teams(self, before: Tasking, team: Str) -> Bool {
  every other: Text {
    other == team or @assignments.get(other) == before.assignments.get(other)
  }
}

// Sends a team to the best free point, if there's work for it.
pub fn Tasking.assign(edit self, team: Str) -> Assignment? {
  claim (result is not none) == old @has_work_for_any_target()
  claim if result is some(chosen) {
    (old self).is_right_choice(chosen) and @assignments.get(team) == chosen
  }

  // Nobody walks to a gate that's known to be locked, or repeats what a team has already reported.
  claim if result is some(chosen) {
    place = @points[chosen.point]
    target = @targets[chosen.target]
    not @blocked.has(chosen.point)
      and not target.bearings.has(place)
      and not target.silences.sorted.has(place)
  }

  claim if result is none { identical(self, old self) }
  claim @differs_only_for(old self, team)

  target = try @worst_target()
  assignment = Assignment { point: try @best_point(target), target }
  @assignments[team] = assignment
  assignment
}

// Returns the team's point to the pool, if it has one.
pub fn Tasking.release(edit self, team: Str) {
  claim not @assignments.has(team)
  claim if (old @assignments).get(team) is some(held) { @is_free(held.point) }
  claim @differs_only_for(old self, team)

  @assignments.swap_remove(team)
}

// ## Points that can't be reached

pub spec fn Tasking.is_sent_to(self, team: Str, point: PointNumber) -> Bool {
  @assignments.get(team) is some(held) and held.point == point
}

// The team has lost the point, which is blocked in its name, and nothing else has changed.
pub spec fn Tasking.has_blocked(self, before: Tasking, team: Str, point: PointNumber) -> Bool {
  @blocked.get(point) is some(name)
    and name == team
    and not @assignments.has(team)
    and @keeps_other_blocks(before, point)
    and @keeps_other_teams(before, team)
    and identical(@points, before.points)
    and identical(@targets, before.targets)
}

pub fn Tasking.block(edit self, team: Str, point: PointNumber) {
  claim succeeds == (old self).is_sent_to(team, point)
  claim if succeeds { @has_blocked(old self, team, point) }
  claim if fails { identical(self, old self) }

  @check_sent_to(team, point)
  @release(team)
  @blocked[point] = team
}

fn Tasking.check_sent_to(self, team: Str, point: PointNumber) {
  if @assignments.get(team)?.point != point { fail Refusal.not_yours }
}

// The point is free, and nothing else has changed.
pub spec fn Tasking.has_unblocked(self, before: Tasking, point: PointNumber) -> Bool {
  @is_free(point)
    and @keeps_other_blocks(before, point)
    and identical(@assignments, before.assignments)
    and identical(@points, before.points)
    and identical(@targets, before.targets)
}

pub fn Tasking.unblock(edit self, point: PointNumber) {
  claim succeeds == (old @blocked).has(point)
  claim if succeeds { @has_unblocked(old self, point) }
  claim if fails { identical(self, old self) }

  if not @blocked.has(point) { fail Refusal.missing }
  @blocked.swap_remove(point)
}

// ## Bearings

pub spec fn Tasking.is_open(self, target: TargetNumber) -> Bool {
  @targets.get(target) is some(found) and not found.is_within_goal()
}

// The team is the one that's now sent to that point, and the target is open.
pub spec fn Tasking.may_report(self, team: Str, point: PointNumber, target: TargetNumber) -> Bool {
  @is_sent_to(team, point) and @is_open(target)
}

// The target has a bearing from that point, and nothing else has changed.
pub spec fn Tasking.has_recorded(
  self,
  before: Tasking,
  point: PointNumber,
  target: TargetNumber,
  bearing: Bearing,
) -> Bool {
  @differs_only_in_target(before, target)
    and @points.get(point) is some(from)
    and before.targets.get(target) is some(was)
    and @targets.get(target) is some(now)
    and now.has_recorded(was, from, bearing)
}

// A team may take a bearing on any open target that it can hear, and not only on the one that it
// was sent for.
pub fn Tasking.accept_bearing(
  edit self,
  team: Str,
  point: PointNumber,
  target: TargetNumber,
  bearing: Bearing,
) {
  claim succeeds == (old self).may_report(team, point, target)
  claim if succeeds { @has_recorded(old self, point, target, bearing) }
  claim if fails { identical(self, old self) }

  @check_report(team, point, target)
  @targets[target].record(@points[point], bearing)
}

fn Tasking.check_report(self, team: Str, point: PointNumber, target: TargetNumber) {
  @check_sent_to(team, point)
  @check_open(target)
}

fn Tasking.check_open(self, target: TargetNumber) {
  found = @targets.get(target) else fail Refusal.missing
  if found.status() is not :open { fail Refusal.closed }
}

pub spec fn Tasking.has_bearing(self, target: TargetNumber, from: Place) -> Bool {
  @targets.get(target) is some(found) and found.bearings.has(from)
}

// The target has lost its bearing from that place, and nothing else has changed.
pub spec fn Tasking.has_removed(self, before: Tasking, target: TargetNumber, from: Place) -> Bool {
  @differs_only_in_target(before, target)
    and before.targets.get(target) is some(was)
    and @targets.get(target) is some(now)
    and now.has_removed(was, from)
}

// The target may be closed, and the point may be gone.
pub fn Tasking.remove_bearing(edit self, target: TargetNumber, from: Place) {
  claim succeeds == (old self).has_bearing(target, from)
  claim if succeeds { @has_removed(old self, target, from) }
  claim if fails { identical(self, old self) }

  edit found = @targets.get(target) else fail Refusal.missing
  if not found.bearings.has(from) { fail Refusal.missing }
  found.remove_bearing(from)
}

// ## Silences

pub spec fn Tasking.may_report_silence(
  self,
  team: Str,
  point: PointNumber,
  target: TargetNumber,
) -> Bool {
  @may_report(team, point, target)
    and @points.get(point) is some(from)
    and not @has_bearing(target, from)
}

// The target has a silence from that point, and nothing else has changed.
pub spec fn Tasking.has_added_silence(
  self,
  before: Tasking,
  point: PointNumber,
  target: TargetNumber,
) -> Bool {
  @differs_only_in_target(before, target)
    and @points.get(point) is some(from)
    and before.targets.get(target) is some(was)
    and @targets.get(target) is some(now)
    and now.has_added_silence(was, from)
}

pub fn Tasking.accept_silence(edit self, team: Str, point: PointNumber, target: TargetNumber) {
  claim succeeds == (old self).may_report_silence(team, point, target)
  claim if succeeds { @has_added_silence(old self, point, target) }
  claim if fails { identical(self, old self) }

  @check_report(team, point, target)
  if @targets[target].bearings.has(@points[point]) { fail Refusal.exists }
  @targets[target].record_silence(@points[point])
}

// The target has no silences, and nothing else has changed.
pub spec fn Tasking.has_forgotten_silences(self, before: Tasking, target: TargetNumber) -> Bool {
  @differs_only_in_target(before, target)
    and before.targets.get(target) is some(was)
    and @targets.get(target) is some(now)
    and now.silences.sorted.is_empty()
    and now.differs_only_in_silences(was)
}

// Some collars only transmit for part of the day.
pub fn Tasking.forget_silences(edit self, target: TargetNumber) {
  claim succeeds == (old self).is_open(target)
  claim if succeeds { @has_forgotten_silences(old self, target) }
  claim if fails { identical(self, old self) }

  @check_open(target)
  @targets[target].forget_silences()
}
