// A set of places that's kept by east and then north, so that it can be compared with a sorted list
// in one pass.
import bytes { Bytes }
import ./geometry { Place }

pub type Places { pub readonly sorted: List<Place> = [] }
  claim every at in 1..@sorted.size { @sorted[at - 1].comes_before(@sorted[at]) }

pub Places is Bytes

pub fn Places.new() -> Places { Places {} }

// Where the place is, or would go.
fn Places.position_for(self, place: Place) -> Size {
  claim result <= @sorted.size
  claim every at in 0..@sorted.size { @sorted[at].comes_before(place) == (at < result) }
  claim @sorted.has(place) == (@sorted.get(result) == place)

  @sorted.partition_point(other => other.comes_before(place))
}

pub fn Places.has(self, place: Place) -> Bool {
  claim result == @sorted.has(place)

  @sorted.get(@position_for(place)) == place
}

pub fn Places.add(edit self, place: Place) {
  claim every other: Place {
    @sorted.has(other) == (other == place or (old @sorted).has(other))
  }

  if not @has(place) { @sorted.insert(@position_for(place), place) }
}

pub fn Places.remove(edit self, place: Place) {
  claim every other: Place {
    @sorted.has(other) == (other != place and (old @sorted).has(other))
  }

  @sorted.retain(other => other != place)
}
