// Holding an order to its limits, and the words in which a request is refused.
import error
import ./limits { Seconds, last_moment, max_methods, max_open_single_holds, max_shipments }
import ./order { Amount, Kind, Method, Order }

// ## The clock

pub fn later(now: Moment, seconds: Seconds) -> Moment {
  if seconds > (last_moment - now).seconds() {
    fail error.bad_request("That's after the year 9999.", code: "too_far_ahead")
  }

  now + Duration.from_seconds(seconds)
}

// ## Holds and gift cards

// Returns the method that the order would get, if it has room for it.
pub fn next_method(
  order: Order,
  kind: Kind,
  label: Str,
  amount: Amount,
  lifetime: Seconds?,
) -> Method {
  if kind == :single_capture_hold and order.open_single_holds() >= max_open_single_holds {
    fail error.conflict(
      "An order can have {max_open_single_holds} single-capture holds open at once.",
      code: "too_many_single_capture_holds",
    )
  }

  if order.methods.size >= max_methods {
    fail error.conflict(
      "An order can have {max_methods} holds and gift cards.",
      code: "too_many_methods",
    )
  }

  expires_at = lifetime.map(seconds => later(order.now, seconds))
  Method { number: order.methods.size + 1, kind, label, initial_amount: amount, expires_at }
}

// ## Shipments

pub fn check_room_for_shipment(order: Order) {
  if order.shipment_count() >= max_shipments {
    fail error.conflict("An order can have {max_shipments} shipments.", code: "too_many_shipments")
  }
}

pub fn no_such_line(line: Int) -> error.Error {
  error.bad_request("The order has no line {line}.", code: "no_such_line")
}

pub fn not_open(line: Int) -> error.Error {
  error.conflict("Line {line} hasn't that many left to ship.", code: "not_open")
}
