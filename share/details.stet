// What a manager says about a van, its jobs and its booking. A form shows the message that follows
// each `where`.
import json { Json }
import ./odometer { Day, Mark }
import ./schedule { MileInterval, MonthInterval }

pub type Name = Text
  where not it.is_blank() and it.char_count() <= 60, "Enter a name of up to 60 characters."

pub type Label = Text where it.char_count() <= 60, "Keep this to 60 characters."
pub type Note = Text where it.char_count() <= 500, "Keep this to 500 characters."
pub type Message = Text where it.char_count() <= 200, "Keep this to 200 characters."
pub type Money = Decimal(2)
pub type Cost = Money where 0 <= it.units <= 100_000_000, "Enter a cost from 0 to 1,000,000."
pub type WeeklyMiles = Int where 0 <= it <= 10_000, "Enter a whole number from 0 to 10,000."
pub type VansPerDay = Int where 1 <= it <= 99, "Enter a whole number of vans, from 1 to 99."

pub table Currency | code: Str {
  dollars          | "USD"
  pounds           | "GBP"
  euros            | "EUR"
}

pub Currency is Json

pub data VanDetails {
  name: Name,
  plate: Label = "",
  model: Label = "",
  weekly_miles: WeeklyMiles = 400,  // A guess, for when there are too few recent readings.
}

pub data JobDetails {
  name: Name,
  every_miles: MileInterval?,
  every_months: MonthInterval?,
  last_done: Mark,  // The job counts from here until a later visit is recorded.
}

// A day that has been agreed with the garage.
pub data Booking {
  date: Day,
  job_ids: List<Text>,    // A repair has none.
  message: Message = "",  // for the van's drivers

  // The server sets this, so that a booking that's changed and changed back isn't taken for the
  // same.
  revision: Text = "",
}

// A van's drivers are sent all of it.
pub Booking is Json
