// What an administrator says about a board.
import json { Json }
import time { Date }
import ./moments { first_moment, has_date, last_moment }
import ./names { Name }

// A board counts the scores that are posted for one game mode.
pub data Definition { mode: Name, period: Period, scoring: Scoring, ranks: Entrants = :players }

pub type Entrants = players | teams

// A daily board has a table for each day, and a season's board has just one.
pub type Period = daily | season(Season)
pub Period is Json { tag = :member("kind") }

pub data Season { first_day: Date, last_day: Date }
  where first_day <= last_day, "can't end before it starts"

pub type Scoring = best | total | best_few(BestFew)
pub Scoring is Json { tag = :member("kind") }

pub type FewCount = Int where 1 <= it <= 100
pub data BestFew { count: FewCount }

pub Definition is Json

// How many of a player's best scores count, or none if they all do.
pub fn Scoring.limit(self) -> FewCount? {
  match self {
    :best => 1
    :total => none
    :best_few(few) => few.count
  }
}

// Whether a match that ended on `day` counts toward the ranking that begins on `start`.
pub spec fn Period.counts_toward(self, start: Date, day: Date) -> Bool {
  match self {
    :daily => day == start
    :season(season) => start == season.first_day and start <= day <= season.last_day
  }
}

// Returns the first day of the ranking that `day` counts toward, or none if it's out of season.
pub fn Period.start_for(self, day: Date) -> Date? {
  claim every start: Date { (result == some(start)) == @counts_toward(start, day) }

  match self {
    :daily => day
    :season(season) => if season.first_day <= day <= season.last_day {
      season.first_day
    } else {
      none
    }
  }
}

// The first and last moments at which a match that counts can end.
pub fn Period.span(self) -> (Moment, Moment) {
  claim every start: Date, moment: Moment {
    if has_date(moment) and @counts_toward(start, time.date(moment)) {
      result.0 <= moment <= result.1
    }
  }

  match self {
    :daily => (first_moment, last_moment)
    :season(season) => (season.first_day.start_of_day(), end_of_day(season.last_day))
  }
}

// The same, for just the ranking that begins on `start`.
pub fn Period.span_from(self, start: Date) -> (Moment, Moment) {
  claim every moment: Moment {
    if has_date(moment) and @counts_toward(start, start) {
      (result.0 <= moment <= result.1) == @counts_toward(start, time.date(moment))
    }
  }

  match self {
    :daily => (start.start_of_day(), end_of_day(start))
    :season(_) => @span()
  }
}

fn end_of_day(day: Date) -> Moment { day.start_of_day() + 24h - 1us }

// The most of `others` that are open at any one moment of `period`.
pub fn most_at_once(others: [Period], period: Period) -> Int {
  (from, through) = period.span()
  spans = others.map(other => other.span())

  // The number can only rise where one of them begins.
  moments = spans.map(span => span.0).filter(start => from < start <= through) + [from]
  counts = moments.map(moment => spans.count(span => span.0 <= moment <= span.1))
  counts.max() else panic("there's always one moment")
}
