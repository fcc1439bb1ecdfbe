// Reads the times in a log, which may be seconds, times of day, or dates with times.
import time
import ../rules/recording { day, hour, minute, second }

// What the earlier rows have established.
pub type TimeReader { last_time_of_day: Int? = none, zone_offset: Int? = none }

pub fn TimeReader.new() -> TimeReader { TimeReader {} }

// Returns milliseconds since some midnight.
pub fn TimeReader.read(edit self, cell: Str) -> Int? {
  if not cell.has(':') { return read_thousandths(cell) }
  if cell.has('-') { @read_date_and_time(cell) } else { @read_time_of_day(cell) }
}

// Reads a decimal, as a whole number of thousandths.
pub fn read_thousandths(cell: Str) -> Int? { in_thousandths(try cell.to_float()) }

pub fn in_thousandths(number: F64) -> Int? {
  if number.abs() < 1e11 { (number * 1000.0).round().to_int() } else { none }
}

// With no date to go by, a time is put on whichever day brings it nearest to the row before. But
// over an hour back into the day before the first row's, it's likelier to follow a long pause.
fn TimeReader.read_time_of_day(edit self, cell: Str) -> Int? {
  [hours_cell, minutes_cell, seconds_cell] = cell.split(':').list() else return none
  (hours, minutes) = (try hours_cell.parse_digits(10), try minutes_cell.parse_digits(10))
  rest = try read_thousandths(seconds_cell)
  if hours >= 24 or minutes >= 60 or not (0 <= rest <= 60 * second) { return none }

  var at = hours * hour + minutes * minute + rest
  if @last_time_of_day is some(last) {
    at += (last - at + day / 2).floor_div(day) * day
    if at < 0 <= last and last - at > hour { at += day }
  }

  @last_time_of_day = at
  at
}

// Every row is shown in the first one's zone, so that a clock change can't fold time over itself.
fn TimeReader.read_date_and_time(edit self, cell: Str) -> Int? {
  written = cell.replace(" ", "T")
  instant = time.parse(written) else (try time.parse("{written}Z"))
  if @zone_offset is none {
    on_the_wall = try time.parse("{written.first_bytes(16)}:00Z")
    @zone_offset = on_the_wall.ms() - instant.ms().floor_div(minute) * minute
  }

  instant.ms() + (try @zone_offset)
}
