// What the instructor enters. The ranges are far wider than any real exercise needs.
import ./clock { Minute }

pub type Name = Text
  where 1 <= it.char_count() <= 80 and not it.is_blank(), "must have 1 to 80 characters"

pub type ReserveMinutes = Int where 0 <= it <= 240

pub data Scenario { sunrise: Minute, sunset: Minute, reserve_minutes: ReserveMinutes }
