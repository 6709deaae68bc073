// Holding an order to its limits, and the words in which a request is refused.
import error
import ./limits {
  Seconds, last_moment, max_methods, max_open_single_holds, max_refunds, max_resizes, max_shipments,
}
import ./order { Amount, Kind, Method, Order }
import ./refunding
import ./resizing

// ## The clock

// Returns the time that many seconds from now.
pub fn checked_time(now: Moment, seconds: Seconds) -> Moment {
  if seconds > (last_moment - now).seconds() {
    fail error.bad_request("That's after the year 9999.", code: "too_far_ahead")
  }

  now + Duration.from_seconds(seconds)
}

pub fn out_of_order() -> error.Error {
  error.bad_request("That's earlier than the shipment before it.", code: "out_of_order")
}

// ## Holds and gift cards

// Returns the method that the order would get, if it has room for it.
pub fn checked_method(
  order: Order,
  kind: Kind,
  label: Str,
  amount: Amount,
  lifetime: Seconds?,
) -> Method {
  // Otherwise its balance could be spent twice.
  if kind == :gift_card and order.methods.any(each => each.kind == kind and each.label == label) {
    fail error.conflict("The order already has that gift card.", code: "duplicate_gift_card")
  }

  if kind == :single_capture_hold and order.open_single_holds() >= max_open_single_holds {
    fail error.conflict(
      "An order can have {max_open_single_holds} single-capture holds open at once.",
      code: "too_many_single_capture_holds",
    )
  }

  if order.methods.size >= max_methods {
    fail error.conflict(
      "An order can have {max_methods} holds and gift cards.",
      code: "too_many_methods",
    )
  }

  expires_at = lifetime.map(seconds => checked_time(order.now, seconds))
  Method { number: order.methods.size + 1, kind, label, initial_amount: amount, expires_at }
}

// ## Resizes

pub fn check_room_for_resize(order: Order) {
  claim never panics
  claim fails == (order.resizes.size == max_resizes)

  if order.resizes.size >= max_resizes {
    fail error.conflict("An order can have {max_resizes} resizes.", code: "too_many_resizes")
  }
}

pub fn of_resize(method: Int, refusal: resizing.Refusal) -> error.Error {
  match refusal {
    :no_such_method =>
      error.bad_request("The order has no method {method}.", code: "no_such_method")
    :gift_card => error.conflict("A gift card can't be resized.", code: "cannot_resize")
    :expired => error.conflict("That hold has expired.", code: "cannot_resize")
    :closed => error.conflict("That hold has had its single capture.", code: "cannot_resize")
    :below_captured(captured) =>
      error.conflict("That hold has already paid {captured}.", code: "cannot_resize")
  }
}

// ## Refunds

pub fn check_room_for_refund(order: Order) {
  if order.refund_count() >= max_refunds {
    fail error.conflict("An order can have {max_refunds} refunds.", code: "too_many_refunds")
  }
}

pub fn of_refund(line: Int, refusal: refunding.Refusal) -> error.Error {
  match refusal {
    :no_such_line => no_such_line(line)
    :too_much(most) =>
      error.conflict("Line {line} has {most} left to refund.", code: "exceeds_funding")
  }
}

// ## Shipments

pub fn check_room_for_shipment(order: Order) {
  if order.shipment_count() >= max_shipments {
    fail error.conflict("An order can have {max_shipments} shipments.", code: "too_many_shipments")
  }
}

pub fn no_such_line(line: Int) -> error.Error {
  error.bad_request("The order has no line {line}.", code: "no_such_line")
}

pub fn not_open(line: Int) -> error.Error {
  error.conflict("Line {line} hasn't that many left to ship.", code: "not_open")
}
