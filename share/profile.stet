// Which side of the board someone is on, and what homeowners are told about a tradesperson. A form
// shows the message that follows each `where`.
import json { Json }

pub type Side = homeowner | tradesperson

pub table Trade | label: Str {
  general       | "General repairs"
  plumbing      | "Plumbing"
  electrical    | "Electrical"
  tiling        | "Tile and floors"
  carpentry     | "Carpentry"
  painting      | "Painting"
  roofing       | "Roofs and gutters"
  heating       | "Heating and cooling"
  outdoors      | "Yards and fences"
}

pub type BusinessName = Text
  where not it.is_blank() and it.char_count() <= 60, "Enter a name of up to 60 characters."

pub type Phone = Text where it.char_count() <= 30, "Keep the number to 30 characters."
pub type About = Text where it.char_count() <= 200, "Keep this to 200 characters."

pub data Business { name: BusinessName, trade: Trade = :general, phone: Phone, about: About }

// These are saved as they are, and their owner may see and set all of them.
pub Business is Json

pub type Profile = homeowner | tradesperson(Business)

pub Profile is Json

pub fn Profile.side(self) -> Side {
  if self is :homeowner { :homeowner } else { :tradesperson }
}
