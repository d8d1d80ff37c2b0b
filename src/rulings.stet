// What the routes for both kinds of ruling, bans and disqualifications, have in common.
import ./ledger { Overturning }

// Why a ruling was made or overturned.
pub type Reason = Text where 1 <= it.char_count() <= 1000

pub data OverturningView { reason: Text, by: Text, at: Moment }

pub fn view_overturning(overturning: Overturning?) -> OverturningView? {
  Overturning { reason, by, at } = try overturning
  OverturningView { reason, by, at }
}
