// The house, its windows and events, and the temporary panels that stand in for sashes.
import json { Json }
import ./days { Span }

const name_letters = ascii_set("abcdefghijklmnopqrstuvwxyz0123456789-")

// Names have one spelling, so that "Library" and "library" can't be taken for two rooms.
pub type Name = Text
  where 1 <= it.size <= 40 and it.bytes.all(letter => name_letters.has(letter)),
    "must be 1 to 40 lower-case letters, digits or hyphens"

pub type Millimeters = Int where 1 <= it <= 10_000

pub data Extent { min: Millimeters, max: Millimeters } where min <= max, "min can't be over max"

// A panel can be packed out or overlap a little, so it covers a range of openings.
pub data Panel is Json { width_mm: Extent, height_mm: Extent }

// The places that an event can need. A name has to be listed here before a window or an event can
// use it, since a misspelled one would let a window go out over an event unnoticed.
pub data House is Json { rooms: Rooms, views: Views }

pub type Rooms = Set<Name> where it.size <= 300, "can have at most 300 rooms"
pub type Views = List<Name> where it.size <= 20, "can have at most 20 views"

// Returns the first of these rooms and views that the house doesn't have, as in "view lawn".
pub fn House.first_unknown(self, rooms: [Name], views: [Name]) -> Text? {
  if rooms.first_where(room => not @rooms.has(room)) is some(room) { return "room {room}" }
  if views.first_where(view => not @views.has(view)) is some(view) { return "view {view}" }
  none
}

// The size is that of the opening, and `views` are the outside views in which it can be seen.
// They have no default, or a request that left them out would clear them.
pub data Window is Json { room: Name, views: Views, width_mm: Millimeters, height_mm: Millimeters }

pub fn Panel.fits(self, window: Window) -> Bool {
  @width_mm.min <= window.width_mm <= @width_mm.max
    and @height_mm.min <= window.height_mm <= @height_mm.max
}

// Returns how many sizes of opening the panel fits.
pub fn Panel.versatility(self) -> Int {
  (@width_mm.max - @width_mm.min + 1) * (@height_mm.max - @height_mm.min + 1)
}

pub type Title = Text where 1 <= it.char_count() <= 200

pub data Event { title: Title, span: Span, rooms: Rooms, views: Set<Name> }

// Returns whether the window has to have its sashes in for this event.
pub fn Event.needs(self, window: Window) -> Bool {
  @rooms.has(window.room) or window.views.any(view => @views.has(view))
}
