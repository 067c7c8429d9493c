// The days of the week when the garage is shut.
import json { Json }

pub table Weekday | label: Str {
  monday          | "Monday"
  tuesday         | "Tuesday"
  wednesday       | "Wednesday"
  thursday        | "Thursday"
  friday          | "Friday"
  saturday        | "Saturday"
  sunday          | "Sunday"
}

pub Weekday is Json

pub type ShutDays = List<Weekday>
  where it.size <= 6, "Leave at least one day open, so that visits can be proposed for it."
