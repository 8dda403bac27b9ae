// The device's date and time, which are taken on trust.
import time
import ./streak { LocalTime }

// This is for showing. Whatever acts on the time calls `look`, since a timer may be late.
pub var now = read_clock()

pub live today = time.Date.from_day_number(@now.today)

pub fn look() -> LocalTime {
  @now = read_clock()
  @now
}

fn read_clock() -> LocalTime {
  local = Clock.now() + 1m * Window.utc_offset_minutes()
  LocalTime {
    today: time.date(local).day_number(),
    is_before_noon: time.time_of_day(local).hour < 12,
  }
}

// One long wait for midnight would miss it if the device slept, or its clock or zone changed.
task follow_minutes {
  loop {
    await sleep(Duration.from_ms(60_000 - Clock.now().ms().floor_mod(60_000)))
    _ = look()
  }
}

task follow_returns {
  loop {
    await Window.wait_for(["visibilitychange", "focus"])
    _ = look()
  }
}
