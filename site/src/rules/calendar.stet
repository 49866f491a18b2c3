// Time in the fjord is a count of minutes from midnight on the season's first day.
pub const hour = 60
pub const day = 24 * hour

pub fn day_number(minute: Int) -> Int { minute / day + 1 }

pub fn time_of_day(minute: Int) -> Text {
  "{(minute % day / hour).zero_pad(2)}:{(minute % hour).zero_pad(2)}"
}

expect day_number(1439) == 1 and time_of_day(1439) == "23:59"
expect day_number(1445) == 2 and time_of_day(1445) == "00:05"
