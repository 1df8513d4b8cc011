// The Gazette comes out every Friday of 1937, which began and ended on one.
import time

const months: List<Text> = [
  "January", "February", "March", "April", "May", "June", "July", "August", "September", "October",
  "November", "December",
]

fn friday(week: Int) -> time.Date {
  time.Date.of(1937, 1, 1)?.plus_days((week - 1) * 7) else panic("the week is out of range")
}

pub fn month_of(week: Int) -> Text { months[friday(week).month - 1] }

pub fn date_of(week: Int) -> Text { "{friday(week).day} {month_of(week)}" }

expect date_of(1) == "1 January" and date_of(6) == "5 February"
expect date_of(52) == "24 December" and date_of(53) == "31 December"
