// One transmitter that's being looked for, with what teams have reported on it.
import bytes { Bytes }
import ./ellipse { Millimeters }
import ./geometry { Bearing, Place }
import ./places { Places }
import ./triangulation { Fix, Search, Sighting }

// A target closes once its size is at most this many meters.
pub type Goal = Int where 1 <= it <= 100_000

pub type Status = open | closed

pub type Target {
  search: Search,
  pub readonly goal: Goal,
  pub readonly bearings: Map<Place, Bearing> = Map(),
  pub readonly fix: Fix,
  pub readonly size: Millimeters,
  pub readonly silences: Places = Places(),  // It wasn't heard from these places.
}
  // The size is that of the fix's error ellipse, so no target has a broken one.
  claim @fix.error_ellipse().checked_size() == @size

  // A closed target never changes, unless one of its bearings is removed or it's given a goal.
  claim every method except [remove_bearing, set_goal, update_fix] {
    if (old self).is_within_goal() { identical(self, old self) }
  }

  // The fix is never out of date.
  claim every method {
    @differs_only_in_silences(old self) or @is_still_closed(old self) or @is_fixed_by_its_bearings()
  }

  // The search never changes, and the goal only moves when it's set.
  claim every method { @has_same_search(old self) }
  claim every method except [set_goal] { @goal == old @goal }

pub spec fn Target.is_within_goal(self) -> Bool { is_within(@fix, @goal) }

pub spec fn Target.has_same_search(self, other: Target) -> Bool { @search == other.search }

// Its ellipse hasn't changed, and it hasn't closed or reopened.
pub spec fn Target.differs_only_in_silences(self, before: Target) -> Bool {
  @has_same_search(before)
    and @goal == before.goal
    and identical(@bearings, before.bearings)
    and identical(@fix, before.fix)
    and @size == before.size
}

// It was closed and still is, and nothing but its goal has changed.
spec fn Target.is_still_closed(self, before: Target) -> Bool {
  before.is_within_goal()
    and @is_within_goal()
    and identical(self, Target { ..before, goal: @goal })
}

spec fn is_within(fix: Fix, meters: Int) -> Bool {
  fix.error_ellipse().checked_size() is some(millimeters) and millimeters <= meters * 1000
}

// The fix is triangulated from every bearing. If that would meet the goal, it's stretched to the
// length that their crossing leaves, unless they cross widely.
spec fn Target.is_fixed_by_its_bearings(self) -> Bool {
  surveyed = triangulation.triangulate(@search, @sightings())
  if is_within(surveyed, @goal) {
    identical(@fix, surveyed.with_measured_range(@search, @sightings()))
  } else {
    identical(@fix, surveyed)
  }
}

pub Target is Bytes {
  is_saved = true
  version = 2

  // Loading doesn't reopen a closed target, so only an open one gets a new fix.
  fn upgrade(take old: TargetV1) -> Target {
    claim result.search == old.search and result.goal == old.goal
    claim identical(result.bearings, old.bearings) and result.silences.sorted.is_empty()
    claim if old.size <= old.goal * 1000 { identical(result.fix, old.fix) }

    TargetV1 { search, goal, bearings, fix, size } = take old
    target = Target { search, goal, bearings, fix, size }
    if target.status() is :closed { return target }

    // A panic here would keep the whole tasking from opening.
    (new_fix, new_size) = target.located() else return target
    Target { ..target, fix: new_fix, size: new_size }
  }
}

// A target as it was saved when its fix was just the position that fitted best.
type TargetV1 {
  search: Search,
  goal: Goal,
  bearings: Map<Place, Bearing> = Map(),
  fix: Fix,
  size: Millimeters,
}
  claim @fix.error_ellipse().checked_size() == @size

pub TargetV1 is Bytes

// It has no bearings, so its fix comes from the search circle alone.
pub spec fn Target.is_new(self, search: Search, goal: Goal) -> Bool {
  @search == search
    and @goal == goal
    and @bearings.is_empty()
    and @silences.sorted.is_empty()
    and identical(@fix, triangulation.triangulate(search, []))
}

pub fn Target.new(search: Search, goal: Goal) -> Target {
  claim result.is_new(search, goal)

  fix = triangulation.triangulate(search, [])
  Target { search, goal, fix, size: fix.error_ellipse().size() }
}

pub fn Target.status(self) -> Status {
  claim (result is :closed) == @is_within_goal()

  if @meets_goal(@size) { :closed } else { :open }
}

fn Target.meets_goal(self, size: Millimeters) -> Bool { size <= @goal * 1000 }

// It keeps its search and its goal, and its bearings and silences from every other place. Its fix
// counts just the bearings that it now has.
spec fn Target.differs_only_at(self, before: Target, from: Place) -> Bool {
  @is_fixed_by_its_bearings()
    and @has_same_search(before)
    and @goal == before.goal
    and every other: Place {
      other == from
        or (@bearings.get(other) == before.bearings.get(other)
          and @silences.sorted.has(other) == before.silences.sorted.has(other))
    }
}

// It has this bearing from that place, which replaces any silence from there.
pub spec fn Target.has_recorded(self, before: Target, from: Place, bearing: Bearing) -> Bool {
  @bearings.get(from) == bearing
    and not @silences.sorted.has(from)
    and @differs_only_at(before, from)
}

// Bearings from one place share their errors, such as a reflection from a cliff, so a second one
// replaces the first. That also lets a team correct a slip, or safely repeat a report.
pub fn Target.record(edit self, from: Place, bearing: Bearing) {
  proved require not @is_within_goal()
  claim @has_recorded(old self, from, bearing)

  @bearings[from] = bearing
  @silences.remove(from)
  @update_fix()
}

// It has no bearing from that place, and no silence comes or goes.
pub spec fn Target.has_removed(self, before: Target, from: Place) -> Bool {
  not @bearings.has(from)
    and @silences.sorted.has(from) == before.silences.sorted.has(from)
    and @differs_only_at(before, from)
}

// The target is worked out afresh, so it may close or reopen.
pub fn Target.remove_bearing(edit self, from: Place) {
  claim @has_removed(old self, from)

  @bearings.swap_remove(from)
  @update_fix()
}

// It has this goal, and keeps its bearings and silences. If it was closed and meets this goal too,
// it keeps its fix, and otherwise it has the one that its bearings give under this goal.
pub spec fn Target.has_taken_goal(self, before: Target, goal: Goal) -> Bool {
  @goal == goal
    and @has_same_search(before)
    and identical(@bearings, before.bearings)
    and identical(@silences, before.silences)
    and if before.is_within_goal() and is_within(before.fix, goal) {
      @is_still_closed(before)
    } else {
      @is_fixed_by_its_bearings()
    }
}

// The lines of two of its bearings cross at 60° or more.
spec fn Target.has_wide_crossing(self) -> Bool {
  any _, one in @bearings {
    any _, other in @bearings { 600 <= (one - other).floor_mod(1800) <= 1200 }
  }
}

// The target may close or reopen.
pub fn Target.set_goal(edit self, goal: Goal) {
  claim @has_taken_goal(old self, goal)

  // Once bearings cross widely, no goal moves the ellipse, so any of at least its size closes it.
  // That leaves out a fix that an earlier release saved, which may be worked out afresh.
  claim if (old self).has_wide_crossing() and (old self).is_fixed_by_its_bearings() {
    identical(@fix, old @fix) and @is_within_goal() == (old @size <= goal * 1000)
  }

  was_closed = @status() is :closed
  @goal = goal

  // A new fix could reopen a target that an earlier release closed, though it meets this goal.
  if was_closed and @status() is :closed { return }

  // The goal can decide whether the fix is stretched, so the old size can't say whether it's met.
  @update_fix()
}

pub spec fn Target.has_added_silence(self, before: Target, from: Place) -> Bool {
  @differs_only_in_silences(before) and every place: Place {
    @silences.sorted.has(place) == (place == from or before.silences.sorted.has(place))
  }
}

// A hill can hide a transmitter that's close by, so a silence says nothing about where it is.
pub fn Target.record_silence(edit self, from: Place) {
  proved require not @is_within_goal() and not @bearings.has(from)
  claim @has_added_silence(old self, from)

  @silences.add(from)
}

pub fn Target.forget_silences(edit self) {
  proved require not @is_within_goal()
  claim @silences.sorted.is_empty() and @differs_only_in_silences(old self)

  @silences = Places()
}

fn Target.update_fix(edit self) {
  (fix, size) = @located() else panic("an ellipse has a length and a width")
  @fix = fix
  @size = size
}

// The fix that the bearings give, and its size.
fn Target.located(self) -> (Fix, Millimeters)? {
  sightings = @sightings()
  var fix = triangulation.triangulate(@search, sightings)

  // Closing ends the search, so it mustn't rest on which way the teams face.
  if @meets_goal(try fix.error_ellipse().checked_size()) {
    fix = fix.with_measured_range(@search, sightings)
  }

  (fix, try fix.error_ellipse().checked_size())
}

// By east and then north. A fix depends a little on the order of its sightings, so that mustn't be
// the order that they came in.
pub fn Target.sightings(self) -> List<Sighting> {
  claim result.size == @bearings.size
  claim every from, bearing in @bearings { result.has(Sighting { from, bearing }) }
  claim every later in 0..result.size {
    every earlier in 0..later { comes_before(result[earlier].from, result[later].from) }
  }

  @bearings
    .map((from, bearing) => Sighting { from, bearing })
    .sorted_by(sighting => (sighting.from.east, sighting.from.north))
}

spec fn comes_before(one: Place, other: Place) -> Bool {
  one.east < other.east or (one.east == other.east and one.north < other.north)
}

// Whether a team has already reported on it from this place.
pub fn Target.was_tried_from(self, place: Place) -> Bool {
  @bearings.has(place) or @silences.has(place)
}

pub spec fn Target.has_reports_from(self, places: [Place]) -> Bool {
  every place in places { @bearings.has(place) or @silences.sorted.has(place) }
}

// It's quickest if the places are sorted, since they're then read alongside the silences. There can
// be ten million of those in all, which is too many to look up one by one.
pub fn Target.was_tried_from_all(self, places: [Place]) -> Bool {
  claim result == @has_reports_from(places)

  silences = @silences.sorted
  var at = 0
  for place in places {
    while at < silences.size and silences[at].comes_before(place) { at += 1 }
    if silences.get(at) != place and not @was_tried_from(place) { return false }
  }

  true
}

// The size that the ellipse is expected to have after a first bearing from this place.
pub fn Target.predicted_size(self, from: Place) -> Millimeters {
  // It's worked out from the current fix.
  claim result == @fix.size_after_bearing(@search, from)

  @fix.size_after_bearing(@search, from)
}
