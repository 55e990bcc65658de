// What a steward writes down about a party that isn't for the public board.
import json { Json }

pub type GuestName = Text where it.char_count() <= 60, "Keep the name to 60 characters."
pub type GuestNote = Text where it.char_count() <= 200, "Keep the note to 200 characters."

pub data Guests { name: GuestName = "", note: GuestNote = "" }

pub Guests is Json

// These are saved as private rows, which all belong to the dock and not to one steward.
pub const owner = "dock"
