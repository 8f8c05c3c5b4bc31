// The publisher's own settings.
import json { Json }
import time { Date }
import tzdata

pub type TimeZone = Text where tzdata.load(it) is not none, "must be a zone such as America/Chicago"

pub data Policy { time_zone: TimeZone = "UTC" }
pub Policy is Json

// Fees rise and slots start at the publisher's midnight.
pub fn Policy.date_at(self, now: Moment) -> Date {
  local = tzdata.load(@time_zone) else panic("a TimeZone is a known zone")
  local.to_local(now).date
}
