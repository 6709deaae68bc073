// The limits on each step of a rehearsal, and the words in which it's refused.
import error
import ./choice { max_open_single_holds }
import ./order { Amount, Kind, Method, Order, max_lines, max_methods, max_shipments }
import ./shipping { Item }

type ShortText = Text where 1 <= it.char_count() <= 100

// Any name that a caller gives. The database would refuse a NUL, but can't say whose it was.
pub type Label = ShortText where not it.contains("\0"), "can't have a NUL"

pub type Seconds = Int where it >= 1
pub type Items = List<Item> where 1 <= it.size <= max_lines

// ## The clock

// The end of the year 9999, after which a time can't be written in JSON.
const last_moment = Moment.from_seconds(253_402_300_799)

pub fn later(now: Moment, seconds: Seconds) -> Moment {
  if seconds > (last_moment - now).seconds() {
    fail error.bad_request("That's after the year 9999.", code: "too_far_ahead")
  }

  now + Duration.from_seconds(seconds)
}

// ## Holds and gift cards

pub const usual_hold_seconds = 7 * 24 * 60 * 60

pub fn hold_kind(is_single_capture: Bool) -> Kind {
  if is_single_capture { :single_capture_hold } else { :hold }
}

// Returns the method that the order would get, if it has room for it.
pub fn next_method(
  order: Order,
  kind: Kind,
  label: Str,
  amount: Amount,
  lifetime: Seconds?,
) -> Method {
  if kind == :single_capture_hold and order.open_single_holds() >= max_open_single_holds {
    fail error.conflict(
      "An order can have {max_open_single_holds} single-capture holds open at once.",
      code: "too_many_single_capture_holds",
    )
  }

  if order.methods.size >= max_methods {
    fail error.conflict(
      "An order can have {max_methods} holds and gift cards.",
      code: "too_many_methods",
    )
  }

  expires_at = lifetime.map(seconds => later(order.now, seconds))
  Method { number: order.methods.size + 1, kind, label, initial_amount: amount, expires_at }
}

// ## Shipments

pub fn check_room_for_shipment(order: Order) {
  if order.shipment_count() >= max_shipments {
    fail error.conflict("An order can have {max_shipments} shipments.", code: "too_many_shipments")
  }
}

pub fn no_such_line(line: Int) -> error.Error {
  error.bad_request("The order has no line {line}.", code: "no_such_line")
}

pub fn not_open(line: Int) -> error.Error {
  error.conflict("Line {line} hasn't that many left to ship.", code: "not_open")
}
