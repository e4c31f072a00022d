// Places on the map. Row 0 is the ridge in the north, and the ground falls away to the south.

pub const width = 24
pub const height = 14

pub type Column = Int where 0 <= it < width
pub type Row = Int where 0 <= it < height
pub data Spot { column: Column, row: Row }

pub table Direction | across: Int | down: Int {
  north             | 0           | -1
  northeast         | 1           | -1
  east              | 1           | 0
  southeast         | 1           | 1
  south             | 0           | 1
  southwest         | -1          | 1
  west              | -1          | 0
  northwest         | -1          | -1
}

// Every spot, in reading order.
pub const spots: List<Spot> =
  List.filled_by(width * height, i => Spot { column: i % width, row: i / width })

pub spec fn position(spot: Spot) -> Int { spot.row * width + spot.column }

pub proof fn spots_are_in_reading_order() {
  claim spots.size == width * height
  claim every at, spot in spots { position(spot) == at }
}

pub proof fn is_listed(spot: Spot) {
  claim spots.has(spot)

  spots_are_in_reading_order()
  prove spots[position(spot)] == spot
}

// The village is on the east edge, downwind of the forest on most days.
pub const village: List<Spot> = spots.filter(spot => spot.column >= 22 and 7 <= spot.row <= 10)

pub fn column_letter(column: Column) -> Char { Char(u8(Int('A') + column)) }

// The name that the player uses, such as "C7".
pub fn Spot.name(self) -> Text { "{column_letter(@column)}{@row + 1}" }

// Reads a name such as "c7", in lower case.
pub fn Spot.parse(name: Str) -> Spot? {
  letter = try name.get(0)
  column = try Column.of(Int(letter) - Int('a'))
  number = try name[1..].parse_digits(10)
  Spot { column, row: try Row.of(number - 1) }
}

// A diagonal step counts as one, so a spot's eight neighbors are all at distance 1.
pub fn Spot.distance_to(self, other: Spot) -> Int {
  max((@column - other.column).abs(), (@row - other.row).abs())
}

pub fn distance_to_nearest(spot: Spot, others: [Spot]) -> Int {
  others.map(other => spot.distance_to(other)).min() else panic("there's nothing to measure to")
}

pub fn distance_to_village(spot: Spot) -> Int {
  claim result == max(max(22 - spot.column, 0), max(7 - spot.row, spot.row - 10))

  distance_to_nearest(spot, village)
}

// Returns none if that's off the map.
pub fn Spot.moved(self, direction: Direction, steps: u8 = 1) -> Spot? {
  Spot {
    column: try Column.of(@column + direction.across * steps),
    row: try Row.of(@row + direction.down * steps),
  }
}

pub fn Spot.neighbors(self) -> List<Spot> {
  Direction.all.filter_map(direction => @moved(direction))
}

// A rectangle of spots, including both corners.
pub data Area { first: Spot, last: Spot }
  where first.column <= last.column and first.row <= last.row

// The rectangle that has these opposite corners.
pub fn Area.between(a: Spot, b: Spot) -> Area {
  Area {
    first: Spot { column: min(a.column, b.column), row: min(a.row, b.row) },
    last: Spot { column: max(a.column, b.column), row: max(a.row, b.row) },
  }
}

// Reads "c7-e9", or "c7" for one spot.
pub fn Area.parse(name: Str) -> Area? {
  (first, last) = name.cut('-')
  Area.between(try Spot.parse(first), try Spot.parse(last else first))
}

pub fn Area.name(self) -> Text {
  if @first == @last { @first.name() } else { "{@first.name()}-{@last.name()}" }
}

pub fn Area.has(self, spot: Spot) -> Bool {
  @first.column <= spot.column <= @last.column and @first.row <= spot.row <= @last.row
}

pub fn Area.spots(self) -> List<Spot> {
  claim every spot: Spot {
    result.has(spot)
      == (@first.column <= spot.column <= @last.column and @first.row <= spot.row <= @last.row)
  }

  prove every spot: Spot { spots.has(spot) } by { is_listed(spot) }
  spots.filter(spot => @has(spot))
}

expect spots.first()?.name() == "A1" and spots.last()?.name() == "X14"
expect Spot { column: 0, row: 0 }.neighbors().map(spot => spot.name()) == ["B1", "B2", "A2"]

test "the neighbors are the spots at distance 1" (spot: Spot, other: Spot) {
  expect spot.neighbors().has(other) == (spot.distance_to(other) == 1)
}

test "an area's name reads back" (a: Spot, b: Spot) {
  area = Area.between(a, b)
  expect Area.parse(area.name().lower_ascii()) == area
}

expect Area.parse("e7-c9")?.name() == "C7-E9"

expect Area.parse(
  each("", "a", "a0", "a15", "y1", "a+1", "é1", "aé", "a1-", "a1-b2-c3", "a99999999999999999999")
) is none
