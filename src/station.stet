// The station's file: which receiver is which, the named areas, and what counts as a gap or a stop.
import json { Json }
import ./geo { Latitude, Longitude, Position }

pub type Receiver = main | backup

type Name = Text where not it.is_blank(), "can't be blank"
type Positive = F64 where 0.0 < it <= F64.max_value(), "must be more than 0"

// A time of day only says which of two sentences came first while they're well under 12 hours
// apart.
pub type GapSeconds = Int where 1 <= it <= 3600
pub type StopSeconds = Int where it >= 1

type Coordinates = (Latitude, Longitude)
type Corners = List<Coordinates> where it.size >= 3, "needs at least three corners"

pub data Circle is Json { centre: Coordinates, radius_metres: Positive }

pub data Area is Json { name: Name, home: Bool = false, circle: Circle?, polygon: Corners? }
  where (circle is none) != (polygon is none), "needs either a circle or a polygon"

// `main` and `backup` list the talker IDs or tag sources that each receiver's sentences carry.
pub data Station is Json {
  name: Name,
  main: List<Name>,
  backup: List<Name> = [],
  areas: List<Area>,
  gap_seconds: GapSeconds = 10,
  stop_seconds: StopSeconds = 60,
  stop_knots: Positive = 1.5,
}
  where not main.is_empty(), "main has to name a receiver",
    not main.any(each_name => backup.has(each_name)), "main and backup can't share a name",
    areas.any(area => area.home), "at least one area has to be home"

// A misspelt setting is refused, since its default would quietly change the timeline.
pub fn read(text: [u8]) -> Station { json.decode_strict<Station>(text) }

spec fn lists(names: [Name], wanted: [u8]?) -> Bool {
  wanted is some(bytes) and any name in names { name.bytes == bytes }
}

// The receiver that the file lists the tag under, or else the talker.
pub spec fn Station.sender(self, source: [u8]?, talker: [u8]) -> Receiver? {
  if lists(@main, source) { return :main }
  if lists(@backup, source) { return :backup }
  if lists(@main, talker) { return :main }
  if lists(@backup, talker) { :backup } else { none }
}

// A tag is the more exact, so it's tried first.
pub fn Station.receiver(self, source: [u8]?, talker: [u8]) -> Receiver? {
  claim result == @sender(source, talker)

  if source is some(tag) and @receiver_named(tag) is some(receiver) { return receiver }
  @receiver_named(talker)
}

fn Station.receiver_named(self, wanted: [u8]) -> Receiver? {
  if @main.any(name => name.bytes == wanted) { return :main }
  if @backup.any(name => name.bytes == wanted) { :backup } else { none }
}

fn position_of(point: Coordinates) -> Position {
  Position { latitude: point.0, longitude: point.1 }
}

pub fn Area.contains(self, position: Position) -> Bool {
  if @circle is some(circle) {
    return position.metres_to(position_of(circle.centre)) <= circle.radius_metres
  }

  @polygon is some(corners) and position.is_inside(corners.map(position_of))
}

pub fn Station.is_home(self, position: Position) -> Bool {
  @areas.any(area => area.home and area.contains(position))
}

// Where areas overlap, a home area names the place, and then the first that's listed.
pub fn Station.place(self, position: Position) -> Str? {
  for area in @areas {
    if area.home and area.contains(position) { return area.name }
  }

  for area in @areas {
    if area.contains(position) { return area.name }
  }

  none
}
