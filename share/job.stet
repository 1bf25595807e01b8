// What the page and the server both know about a job.
import json { Json }
import ./profile { Trade }

pub const max_lines = 40

pub type Title = Text
  where not it.is_blank() and it.char_count() <= 80, "Enter a title of up to 80 characters."

pub type Area = Text
  where not it.is_blank() and it.char_count() <= 60, "Enter an area of up to 60 characters."

// How a job is listed on the board.
pub data Heading { title: Title, area: Area, trade: Trade = :general }

// It's saved as it is, and its homeowner may see and set all of it.
pub Heading is Json

// A job is `closed` if it was taken off the board with nobody hired.
pub type Stage = draft | open | accepted | closed

pub fn Stage.is_over(self) -> Bool { self is :accepted | :closed }
