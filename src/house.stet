// The house, its windows, and the temporary panels that stand in for their sashes.
import json { Json }

const name_letters = ascii_set("abcdefghijklmnopqrstuvwxyz0123456789-")

// Names have one spelling, so that "Library" and "library" can't be taken for two rooms.
pub type Name = Text
  where 1 <= it.size <= 40 and it.bytes.all(letter => name_letters.has(letter)),
    "must be 1 to 40 lower-case letters, digits or hyphens"

pub type Millimeters = Int where 1 <= it <= 10_000

pub data Extent { min: Millimeters, max: Millimeters } where min <= max, "min can't be over max"

// A panel can be packed out or overlap a little, so it covers a range of openings.
pub data Panel is Json { width_mm: Extent, height_mm: Extent }
