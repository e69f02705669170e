// A sitting that runs past midnight stays on one day, so that her page isn't taken away as she
// writes, and a hint from a minute ago is still a hint.
import json { Json }
import time { Date }

// The present moment, and the date where she is.
pub data Now { moment: Moment, date: Date }

// `day` is the day on which it began.
pub data Sitting { day: Date, last_key: Moment }

pub Sitting is Json { is_saved = true }

// How long she has to be away from the keys for a sitting to end.
const break_time = 1h

// The day that her hints and results count for now.
pub fn Sitting.day_at(self, now: Now) -> Date {
  claim result == if -1h < now.moment - @last_key < 1h { @day } else { now.date }

  // The clock may also have been set back.
  is_over = now.moment - @last_key >= break_time or @last_key - now.moment >= break_time
  if is_over { now.date } else { @day }
}
