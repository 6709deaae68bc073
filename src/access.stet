// Who is calling, and which rows they may reach. A statement takes each table from one of these
// functions, and the library adds the owner's condition, so a handler can't forget it.

import keys
import sql { Row }
import server/auth
import server/http { SignedIn, Staff }
import server/row_ids
import server/tables

// In order of rank, since the library knows a role by its number.
pub type Role = developer | admin

// The first migration adds this developer.
pub const admin_id = 1

data TokenOwner is Row { id: Int }

// The admin's token is a setting. Every other is stored, as its hash.
pub fn sign_in(request: http.SignInRequest, admin_token: keys.Key) -> auth.SignIn<Text> {
  proof = auth.verify_key("ADMIN_TOKEN", request.bearer(), admin_token) catch e {
    return auth.key_unavailable(e)
  }

  if proof is not none {
    return auth.by_proof_lookup(proof, _ => :found("{admin_id}", Int(Role.admin)))
  }

  auth.by_hash(request.bearer(), hash => {
    owner = Developers.whole().find_by_token<TokenOwner>("token_hash", hash) else return :unknown
    :found("{owner.id}", Int(Role.developer))
  })
}

pub type Developers {}

Developers is tables.OfMember {
  name = "developer"
  member_column = "id"
}

pub fn developers(admin: Staff<Text>) -> sql.Writable<Developers, sql.Everyone> {
  Developers.whole().for_staff(admin)
}

// ## Orders
// An order is one developer's, and so is every row under it.

pub type Orders {}

Orders is tables.OfMember {
  name = "orders"
  member_column = "developer_id"
}

pub Orders is row_ids.Table {
  Key = Int
  fn column() -> row_ids.Column { Orders.whole().ids_in("id") }
}

pub fn orders(developer: SignedIn<Text>) -> sql.Writable<Orders> {
  Orders.writable(developer.owner())
}

pub type Lines {}

Lines is tables.OfParent {
  Parent = Orders
  name = "line"
  parent_column = "order_id"
}

pub fn lines(developer: SignedIn<Text>) -> sql.Writable<Lines, sql.Children> {
  Lines.under(orders(developer).as_parents()).writable()
}

pub type Methods {}

Methods is tables.OfParent {
  Parent = Orders
  name = "method"
  parent_column = "order_id"
}

pub fn methods(developer: SignedIn<Text>) -> sql.Writable<Methods, sql.Children> {
  Methods.under(orders(developer).as_parents()).writable()
}

pub type ShippedUnits {}

ShippedUnits is tables.OfParent {
  Parent = Orders
  name = "shipped"
  parent_column = "order_id"
}

pub fn shipped(developer: SignedIn<Text>) -> sql.Writable<ShippedUnits, sql.Children> {
  ShippedUnits.under(orders(developer).as_parents()).writable()
}

pub type Captures {}

Captures is tables.OfParent {
  Parent = Orders
  name = "capture"
  parent_column = "order_id"
}

pub fn captures(developer: SignedIn<Text>) -> sql.Writable<Captures, sql.Children> {
  Captures.under(orders(developer).as_parents()).writable()
}

pub type Refunds {}

Refunds is tables.OfParent {
  Parent = Orders
  name = "refund"
  parent_column = "order_id"
}

pub fn refunds(developer: SignedIn<Text>) -> sql.Writable<Refunds, sql.Children> {
  Refunds.under(orders(developer).as_parents()).writable()
}

pub type Resizes {}

Resizes is tables.OfParent {
  Parent = Orders
  name = "resize"
  parent_column = "order_id"
}

pub fn resizes(developer: SignedIn<Text>) -> sql.Writable<Resizes, sql.Children> {
  Resizes.under(orders(developer).as_parents()).writable()
}
