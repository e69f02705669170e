// The state of the interface. There are no ports here, so the caller says what day it is.
import time { Date }
import ./desk { Desk }

pub data App { today: Date, desk: Desk }

pub fn App.new(today: Date) -> App { App { today, desk: Desk.new() } }
