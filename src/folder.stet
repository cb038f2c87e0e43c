// A folder of records, and when it may be destroyed.
import time { Date }

pub type Millimetres = Int where 1 <= it <= 99_999

// Between them, these two limits keep every expiry date within the year 9999.
pub type Retention = Int where 0 <= it <= 999 * 12  // This counts months.
pub type EventDate = Date where it.year <= 9000

pub data Folder {
  id: Text,
  title: Text = "",
  thickness: Millimetres,
  retention: Retention,
  // What starts the retention period, such as "account closed".
  event: Text = "",
  event_date: EventDate? = none,
  // The reason for a legal hold, if there is one.
  hold: Text? = none,
  // The label of the box that the paper is in now. A planned move doesn't change it.
  home: Text,
}

pub fn month_number(date: Date) -> Int { date.year * 12 + date.month }

spec fn days_in(month: Int) -> Int { time.days_in_month((month - 1) / 12, (month - 1) % 12 + 1) }

// Returns the first day on which a whole retention period has passed.
pub fn period_end(start: EventDate, retention: Retention) -> Date {
  // It's the same day of the month. If the month is too short for that, it's the day after the
  // month ends, so that a period is never cut short.
  claim if result.day == start.day {
    month_number(result) == month_number(start) + retention
  } else {
    result.day == 1
      and start.day > days_in(month_number(start) + retention)
      and month_number(result) == month_number(start) + retention + 1
  }

  end = start.plus_months(retention) else panic("the types' limits keep this in the calendar")
  if end.day == start.day { return end }
  end.with_day(1).plus_months(1) else panic("December is never too short")
}

pub fn Folder.is_awaiting_event(self, today: Date) -> Bool {
  claim result == not (@event_date is some(start) and start <= today)

  start = @event_date else return true
  today < start
}

// Returns true if there's no telling yet when this folder may be destroyed.
pub fn Folder.is_undated(self, today: Date) -> Bool {
  @hold is not none or @is_awaiting_event(today)
}

// Returns the day from which this folder may be destroyed, or none if that isn't known yet.
pub fn Folder.expiry(self, today: Date) -> Date? {
  claim (result is none) == (@hold is not none or @is_awaiting_event(today))
  claim if result is some(day) {
    @event_date is some(start) and day == period_end(start, @retention)
  }

  if @is_undated(today) { return none }
  period_end(try @event_date, @retention)
}
