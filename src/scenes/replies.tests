// Reading the replies that scenes get.
import time
import server/scenarios { Reply }

pub fn code_of(reply: Reply) -> (Int, Text) { (reply.status(), reply.text_at("code")) }

pub fn words_of(reply: Reply) -> Text {
  "{reply.status()} {reply.text_at("code")}: {reply.text_at("error")}"
}

pub fn moment_at(reply: Reply, path: Str) -> Moment {
  time.parse(reply.text_at(path)) else panic("a reply's times can be read")
}

// Each method and amount in a list in the reply.
pub fn shares_at(reply: Reply, path: Str) -> List<(Int, Int)> {
  List.filled_by(reply.int_at("{path}.size"), at => {
    (reply.int_at("{path}.{at}.method"), reply.int_at("{path}.{at}.amount"))
  })
}

// A method's amount, and how much of it is available, captured and released.
pub fn money_of(method: Reply) -> List<Int> {
  ["amount", "available", "captured", "released"].map(field => method.int_at(field))
}
