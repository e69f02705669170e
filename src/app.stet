// The state of the interface. There are no ports here, so the caller says what day it is.
import time { Date }
import ./desk { Desk }
import ./diary { Diary }

pub data App {
  diary: Diary,
  today: Date,
  desk: Desk,
  // Why the last save failed, if it did.
  save_problem: Text? = none,
}

pub fn App.new(take diary: Diary, today: Date) -> App {
  desk = Desk.open(diary, today)
  App { diary, today, desk }
}
