// Tells the click that ends a pointer's press from one that assistive software sends by itself.
import browser

// The browser doesn't follow every release with a click. If it does, it's within this many ms.
const longest_click_lag = 500.0

data Release { time: F64, is_scripted: Bool }

var latest: Release? = none

pub fn release(event: PointerEvent) {
  @latest = Release { time: event.time_stamp, is_scripted: is_scripted(event) }
}

// A release accounts for one click at most, and a real pointer's never accounts for a script's.
pub fn ends_with(click: PointerEvent) -> Bool {
  released = @latest.take() else return false
  click.time_stamp - released.time <= longest_click_lag
    and is_scripted(click) == released.is_scripted
}

fn is_scripted(event: PointerEvent) -> Bool { browser.event_of(event.handle)?.is_trusted == false }
