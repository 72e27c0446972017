// The names and dates that a body may have. Postgres can't store a NUL or the year 0000, and its
// own refusal doesn't say which field was wrong.
import error
import json
import time { Date }
import server/http { Later }

pub type Name = Text
  where 1 <= it.char_count() <= 200,
    not it.is_blank(), "can't be only white space",
    not it.contains("\u{0}"), "can't have a NUL"

pub type StorableDate = Date where it.year >= 1, "can't be in the year 0000"

// The log saves a grant's and an arrangement's types, so their dates can't be narrowed to that one.
// Call this before reading either, whose rule on the order of its dates wouldn't name the field.
pub fn check_dates(body: Later<json.Doc>, fields: [Str]) {
  doc = body.read() catch _ { return }  // Reading it as its own type gives a better refusal.
  for field in fields {
    var value = doc.root()
    for name in field.split('.') { value = value.at(name) }
    if value.as_text() is some(text) and Date.parse(text) is some(date) {
      _ = error.check_field(field, StorableDate.of(date), "can't be in the year 0000")
    }
  }
}
