// The publisher's own settings, which include the weights that a proposal goes by.
import json { Json }
import time { Date }
import tzdata
import ./printing { Charge }

pub type TimeZone = Text where tzdata.load(it) is not none, "must be a zone such as America/Chicago"

pub type Days = Int where 0 <= it <= 365

pub data Policy {
  time_zone: TimeZone = "UTC",
  late_day_cost: Charge = 500,        // For each day that a title reaches the schools late
  move_cost: Charge = 250,            // For taking a title out of its slot
  printer_change_cost: Charge = 750,  // On top of that, if it leaves its printer
  rebooking_cost: Charge = 10_000,    // For a title with no slot, on top of a new one's price
  rebooking_days: Days = 30,          // How long a new slot would take to deliver a ready title
}

pub Policy is Json

// Fees rise and slots start at the publisher's midnight.
pub fn Policy.date_at(self, now: Moment) -> Date {
  local = tzdata.load(@time_zone) else panic("a TimeZone is a known zone")
  local.to_local(now).date
}
