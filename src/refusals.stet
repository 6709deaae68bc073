// Every check of an order against src/limits.stet, and the words and reply of every refusal that's
// about an order. A plan is refused by the same functions as a step that's taken by hand.
import error
import json { Json, RawJson }
import server/http
import ./limits {
  Seconds, last_moment, max_methods, max_open_single_holds, max_refunds, max_resizes, max_shipments,
}
import ./order { Amount, Kind, Method, Order }
import ./planning
import ./refunding
import ./resizing
import ./shipping
import ./views

// ## The clock

// Returns the time that many seconds from now.
pub fn checked_time(now: Moment, seconds: Seconds) -> Moment {
  if seconds > (last_moment - now).seconds() {
    fail error.bad_request("That's after the year 9999.", code: "too_far_ahead")
  }

  now + Duration.from_seconds(seconds)
}

// ## Holds and gift cards

// Returns the method that the order would get, if it has room for it.
pub fn checked_method(
  order: Order,
  kind: Kind,
  label: Str,
  amount: Amount,
  lifetime: Seconds?,
) -> Method {
  // Otherwise its balance could be spent twice.
  if kind == :gift_card and order.methods.any(each => each.kind == kind and each.label == label) {
    fail error.conflict("The order already has that gift card.", code: "duplicate_gift_card")
  }

  if kind == :single_capture_hold and order.open_single_holds() >= max_open_single_holds {
    fail error.conflict(
      "An order can have {max_open_single_holds} single-capture holds open at once.",
      code: "too_many_single_capture_holds",
    )
  }

  if order.methods.size >= max_methods {
    fail error.conflict(
      "An order can have {max_methods} holds and gift cards.",
      code: "too_many_methods",
    )
  }

  expires_at = lifetime.map(seconds => checked_time(order.now, seconds))
  Method { number: order.methods.size + 1, kind, label, initial_amount: amount, expires_at }
}

// ## Resizes

pub fn check_room_for_resize(order: Order) {
  claim never panics
  claim fails == (order.resizes.size == max_resizes)

  if order.resizes.size >= max_resizes {
    fail error.conflict("An order can have {max_resizes} resizes.", code: "too_many_resizes")
  }
}

pub fn of_resize(method: Int, refusal: resizing.Refusal) -> error.Error {
  match refusal {
    :no_such_method =>
      error.bad_request("The order has no method {method}.", code: "no_such_method")
    :gift_card => error.conflict("A gift card can't be resized.", code: "cannot_resize")
    :expired => error.conflict("That hold has expired.", code: "cannot_resize")
    :closed => error.conflict("That hold has had its single capture.", code: "cannot_resize")
    :below_captured(captured) =>
      error.conflict("That hold has already paid {captured}.", code: "cannot_resize")
  }
}

// ## Refunds

pub fn check_room_for_refund(order: Order) {
  if order.refund_count() >= max_refunds {
    fail error.conflict("An order can have {max_refunds} refunds.", code: "too_many_refunds")
  }
}

pub fn of_refund(line: Int, refusal: refunding.Refusal) -> error.Error {
  match refusal {
    :no_such_line => no_such_line(line)
    :too_much(most) =>
      error.conflict("Line {line} has {most} left to refund.", code: "exceeds_funding")
  }
}

// ## Shipments

pub fn check_room_for_shipment(order: Order) {
  if order.shipment_count() >= max_shipments {
    fail error.conflict("An order can have {max_shipments} shipments.", code: "too_many_shipments")
  }
}

pub fn of_shipment(order: Order, refusal: shipping.Refusal) -> error.Error {
  proved require if refusal is :short(gaps) { views.can_show(order, gaps) }
  claim never panics

  match refusal {
    :no_such_line(line) => no_such_line(line)
    :not_open(line) =>
      error.conflict("Line {line} hasn't that many left to ship.", code: "not_open")
    :short(gaps) => {
      declined = error.new(
        402,
        "The shipment can't be fully funded, so nothing was charged.",
        code: "insufficient_funds",
      )
      with_field(declined, :unfunded, json.encode(views.of_gaps(order, gaps)))
    }
  }
}

fn no_such_line(line: Int) -> error.Error {
  error.bad_request("The order has no line {line}.", code: "no_such_line")
}

// ## Plans

pub fn out_of_order() -> error.Error {
  error.bad_request("That's earlier than the shipment before it.", code: "out_of_order")
}

// What the step would get by hand, and its shipment's place in the plan.
pub fn of_plan(order: Order, refusal: planning.Refusal) -> error.Error {
  proved require if refusal.cause is :shipment(:short(gaps)) { views.can_show(order, gaps) }

  by_hand = match refusal.cause {
    :shipment(cause) => of_shipment(order, cause)
    :other(other) => other
  }

  with_field(by_hand, :position, json.encode(refusal.position))
}

// ## Replies

// An error has no room for these, so each one's JSON is attached to it under the field's name.
type Field = unfunded | position

data Body is Json { error: Text, code: Text, unfunded: RawJson?, position: RawJson? }

fn with_field(take failure: error.Error, field: Field, take value: Text) -> error.Error {
  error.with_attachment(failure, field.name, value.into_bytes())
}

fn field_of(failure: error.Error, field: Field) -> RawJson? {
  (_, value) = try failure.attachments().first_where(((name, _)) => name == field.name)
  RawJson.read_json(value.utf8() else panic("JSON is text")) else panic("it was written as JSON")
}

// The server sends every failure through this, on any route.
pub fn reply(request: http.Request, failure: error.Error) -> http.Response {
  (unfunded, position) = (field_of(failure, :unfunded), field_of(failure, :position))
  if unfunded is none and position is none { return http.json_errors(request, failure) }
  body = Body { error: failure.public_message(), code: failure.client_code(), unfunded, position }
  http.json(failure.status, json.encode(body))
}
