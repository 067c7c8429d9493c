// What a manager says about a van. A form shows the message that follows each `where`.

pub type Name = Text
  where not it.is_blank() and it.char_count() <= 60, "Enter a name of up to 60 characters."

pub type Label = Text where it.char_count() <= 60, "Keep this to 60 characters."
pub type WeeklyMiles = Int where 0 <= it <= 10_000, "Enter a whole number from 0 to 10,000."

pub data VanDetails {
  name: Name,
  plate: Label = "",
  model: Label = "",
  weekly_miles: WeeklyMiles = 400,  // A guess, for use until there are enough readings.
}
