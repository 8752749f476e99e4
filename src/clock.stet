// Days of the week and times of day, as people write and read them.
import ./travel { minutes_per_day }

pub table Weekday | title: Str {
  mon             | "Mon"
  tue             | "Tue"
  wed             | "Wed"
  thu             | "Thu"
  fri             | "Fri"
  sat             | "Sat"
  sun             | "Sun"
}

// Minutes since the midnight that began a working day. A night shift ends after 24:00, and the
// pickup for a shift that starts just after midnight is before 0:00.
pub type Time = Int

pub data Hours { start: Time, end: Time } where 0 <= start < end <= 2 * minutes_per_day

pub fn Weekday.plus(self, days: Int) -> Weekday { Weekday.all[(Int(self) + days).floor_mod(7)] }

// Reads "mon", "mon-thu" or "mon,wed-fri". A range may run past Sunday, as "sat-tue" does.
pub fn read_days(text: Str) -> List<Weekday>? {
  var days = List<Weekday>()
  for span in text.split(',') {
    (first_name, last_name) = span.cut('-')
    first = try Weekday.from_name(first_name.lower_ascii())
    last = try Weekday.from_name((last_name else first_name).lower_ascii())
    for offset in 0..=(Int(last) - Int(first)).floor_mod(7) { days.push_unique(first.plus(offset)) }
  }

  days
}

// Reads "9:00-17:30". If the end is before the start, it's on the next day.
pub fn read_hours(text: Str) -> Hours? {
  (start_text, end_text) = text.cut('-')
  start = try read_time(start_text)
  end = try read_time(try end_text)
  if start == end or start == minutes_per_day { return none }
  if end > start { Hours { start, end } } else { Hours { start, end: end + minutes_per_day } }
}

// Reads a time from 0:00 to 24:00.
fn read_time(text: Str) -> Time? {
  (hour_text, some(minute_text)) = text.cut(':') else return none
  if hour_text.size > 2 or minute_text.size != 2 { return none }
  hour = try hour_text.parse_digits(10)
  minute = try minute_text.parse_digits(10)
  time = Int(hour) * 60 + Int(minute)
  if minute < 60 and time <= minutes_per_day { time } else { none }
}

// Returns "08:05", or "Tue 06:00" for a time that falls on another day than `day`.
pub fn time_text(day: Weekday, time: Time) -> Text {
  days_later = time.floor_div(minutes_per_day)
  minute = time.floor_mod(minutes_per_day)
  text = "{(minute / 60).zero_pad(2)}:{(minute % 60).zero_pad(2)}"
  if days_later == 0 { text } else { "{day.plus(days_later).title} {text}" }
}
