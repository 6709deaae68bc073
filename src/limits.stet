// How much an order may have, and what a request's names and times may be. src/refusals.stet holds
// an order to these. The ranges of money are in src/order.stet, since its saved rows have them.

pub const max_lines = 100
pub const max_methods = 100
pub const max_shipments = 200
pub const max_refunds = 500
pub const max_resizes = 200

// Choosing among these is a subset-sum problem, and each one can double the search.
pub const max_open_single_holds = 20

type ShortText = Text where 1 <= it.char_count() <= 100

// Any name that a caller gives. The database would refuse a NUL, but can't say whose it was.
pub type Label = ShortText where not it.contains("\0"), "can't have a NUL"

pub type Seconds = Int where it >= 1

pub const usual_hold_seconds = 7 * 24 * 60 * 60

// The end of the year 9999, after which a time can't be written in JSON.
pub const last_moment = Moment.from_seconds(253_402_300_799)
