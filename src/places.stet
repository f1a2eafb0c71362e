// Where things are on the reef. Columns are lettered, and rows are numbered from shallow to deep.

pub const columns = 10
pub const rows = 6
pub const patch_count = columns * rows

pub type Column = Int where 0 <= it < columns
pub type Row = Int where 0 <= it < rows

// `warmth` is added to a summer's peak, in tenths of a degree. `light` scales growth, in percent.
pub table Zone | warmth: Int | light: Int {
  flat         | 10          | 115
  crest        | 0           | 100
  slope        | -12         | 75
}

// How much cooler a summer peaks under shade, in tenths of a degree.
pub const shade_cooling = 8

// All that decides the heat and light that a patch gets in a year.
pub data Exposure { zone: Zone, is_shaded: Bool = false }

pub fn Exposure.warmth(self) -> Int {
  @zone.warmth - if @is_shaded { shade_cooling } else { 0 }
}

pub fn Exposure.light(self) -> Int {
  claim if @is_shaded { 2 * result <= @zone.light <= 2 * result + 1 } else { result == @zone.light }

  if @is_shaded { @zone.light / 2 } else { @zone.light }
}

pub data Place { column: Column, row: Row }

pub Place is Shown {
  fn text(self) -> Text { "{column_letter(@column)}{@row + 1}" }
}

pub fn column_letter(column: Column) -> Char { Char(u8(Int('A') + column)) }

// Reads a name such as C4, in either case.
pub fn parse(name: Str) -> Place? {
  letter = try name.get(0)
  column = try Column.of(Int(letter.lower_ascii()) - Int('a'))
  number = try name[1..].parse_digits(10)
  if not 1 <= number <= rows { return none }
  Place { column, row: Int(number) - 1 }
}

// Every place, in the order that the map shows them.
pub fn all() -> List<Place> { List.filled_by(patch_count, Place.from_index) }

pub fn Place.from_index(index: Int) -> Place {
  require 0 <= index < patch_count

  Place { column: index % columns, row: index / columns }
}

pub fn Place.index(self) -> Int { @row * columns + @column }

pub table zone_of(row: Row) -> Zone {
  0..=1 => :flat
  2..=3 => :crest
  else  => :slope
}

pub fn Place.zone(self) -> Zone { zone_of(@row) }

// The places that share an edge with this one.
pub fn Place.neighbors(self) -> List<Place> {
  [(0, -1), (-1, 0), (1, 0), (0, 1)].filter_map(((across, down)) => {
    Place { column: try Column.of(@column + across), row: try Row.of(@row + down) }
  })
}

// Whether a place is in the square of nine around any of these centers.
pub spec fn Place.is_within_one_of(self, centers: [Place]) -> Bool {
  any center in centers {
    center.column - 1 <= @column <= center.column + 1 and center.row - 1 <= @row <= center.row + 1
  }
}

// A cloth is known by its center, and covers that patch and the eight around it.
pub fn Place.is_shaded_by(self, cloths: [Place]) -> Bool {
  claim result == @is_within_one_of(cloths)

  cloths.any(center => (center.column - @column).abs() <= 1 and (center.row - @row).abs() <= 1)
}
