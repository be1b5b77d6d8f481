// Places on a flat map, in meters east and north of an origin that the coordinator chooses.
import bytes { Bytes }

const max_coordinate = 10_000_000  // This is enough for any UTM easting or northing.

pub type Coordinate = Int where -max_coordinate <= it <= max_coordinate

// A place as people give it, in whole meters.
pub data Place { east: Coordinate, north: Coordinate }
pub Place is Bytes
