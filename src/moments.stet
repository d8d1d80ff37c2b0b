// Which times the server takes.
import error
import time

// The first and last moments of the years 0 to 9999 in UTC. Any other has no date of its own, and
// can't be written in RFC 3339.
pub const first_moment = Moment.from_ms(time.min_millis)
pub const last_moment = Moment.from_ms(time.max_millis + 1) - 1us

pub fn has_date(moment: Moment) -> Bool { first_moment <= moment <= last_moment }

expect "{first_moment} {last_moment}" == "0000-01-01T00:00:00.000Z 9999-12-31T23:59:59.999999Z"

// A game server's clock may be this far ahead of ours.
pub const max_clock_lead = 1m

// When something happened that a game server says happened at `reported`. A time that's a little
// ahead means now, so that nothing counts toward a day that hasn't begun. One that's further ahead
// is refused with the message `if_ahead`.
pub fn accept_reported(reported: Moment, now: Moment, take if_ahead: error.Sentence) -> Moment {
  claim succeeds == (first_moment <= reported <= now + max_clock_lead)
  claim if succeeds { result == min(reported, now) }

  error.check(reported <= now + max_clock_lead, if_ahead, code: "in_future")
  error.check(reported >= first_moment, "That's before the year 0.", code: "too_early")
  min(reported, now)
}
