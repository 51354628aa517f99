// A place in the grid's numbering, such as 4 across.
import json { Json }

pub const max_number = 999

pub type Number = Int where 1 <= it <= max_number, "Use a number from 1 to 999."

pub table Direction | letter: Str | heading: Str {
  across            | "a"         | "Across"
  down              | "d"         | "Down"
}

Direction is Json

pub data Place { number: Number, direction: Direction }
Place is Json

pub fn Place.long(self) -> Text { "{@number} {@direction.name}" }

pub fn Place.short(self) -> Text { "{@number}{@direction.letter}" }

pub const max_places = 12

// Where an answer's parts are, in the order that it runs.
pub type Places = List<Place> where 1 <= it.size <= max_places
