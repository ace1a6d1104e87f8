// Points on the sheet. Coordinates are whole numbers, so tests on them are exact.
must not panic

import json { Json }

// The sheet is a square with sides of this length.
pub const sheet_size = 1_000_000_000

pub type Coordinate = Int where 0 <= it <= sheet_size
pub data Point is Json { x: Coordinate, y: Coordinate }
