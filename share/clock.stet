// Times on a street's own clock, and how they're written.
import time
import time { Date, TimeOfDay }

pub const minutes_per_day = 1_440

// Minutes since the start of a day. A draft may run past midnight, though it can't be published.
pub type Minute = Int where 0 <= it <= 7 * minutes_per_day

// What the street's clock shows.
pub data LocalTime { day: Date, minute: Minute }

// A stretch of one day. It includes `from`, and stops just before `until`.
pub data Span { day: Date, from: Minute, until: Minute } where from < until

pub fn Span.has(self, day: Date, minute: Int) -> Bool { day == @day and @from <= minute < @until }

pub fn Span.overlaps(self, other: Span) -> Bool {
  claim result == any minute in @from..@until { other.has(@day, minute) }

  @day == other.day and @from < other.until and other.from < @until
}

pub fn Span.is_over(self, now: LocalTime) -> Bool { (@day, @until) <= (now.day, now.minute) }

// Whether these are the same hours on different days.
pub fn Span.recurs_as(self, other: Span) -> Bool {
  @day != other.day and @from == other.from and @until == other.until
}

pub fn minute_of(clock: TimeOfDay) -> Minute { clock.hour * 60 + clock.minute }

pub fn is_a_year_away(day: Date, today: Date) -> Bool {
  (day.year - today.year, day.month, day.day) >= (1, today.month, today.day)
}

// ## In words

const weekdays: [Str; 7] = [
  "Monday", "Tuesday", "Wednesday", "Thursday", "Friday", "Saturday", "Sunday",
]

// A day is written without its year, so a reader takes it for the next one that has that date.
pub spec fn is_read_rightly(day: Date, today: Date) -> Bool {
  today <= day and every other: Date {
    if today <= other and other.month == day.month and other.day == day.day { day <= other }
  }
}

pub fn long_day(day: Date) -> Text {
  "{weekdays[day.weekday() - 1]} {day.day} {time.month_names[day.month - 1]}"
}

pub fn short_day(day: Date) -> Text {
  (weekday, month) = (weekdays[day.weekday() - 1], time.month_names[day.month - 1])
  "{weekday.first_bytes(3)} {day.day} {month.first_bytes(3)}"
}

pub fn clock_time(minute: Int) -> Text { "{(minute / 60).zero_pad(2)}:{(minute % 60).zero_pad(2)}" }

pub fn length_of_time(minutes: Int) -> Text {
  match (minutes / 60, minutes % 60) {
    (0, rest) => "{rest} min"
    (hours, 0) => "{hours} h"
    (hours, rest) => "{hours} h {rest} min"
  }
}

pub fn Span.hours(self) -> Text { "{clock_time(@from)}–{clock_time(@until)}" }
pub fn Span.day_and_hours(self) -> Text { "{short_day(@day)}, {@hours()}" }
