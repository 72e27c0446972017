// The names and dates that a body may have. Postgres can't store a NUL or the year 0000, and its
// own refusal doesn't say which field was wrong.
import error
import json
import time { Date }
import type_parts { Optional }
import server/http

pub type Name = Text
  where 1 <= it.char_count() <= 200,
    not it.is_blank(), "can't be only white space",
    not it.contains("\u{0}"), "can't have a NUL"

pub type StorableDate = Date where it.year >= 1, "can't be in the year 0000"

// A body whose dates are checked as StorableDates before the rest of it is read. This is for a type
// that the log saves too, since narrowing its dates would change what the log can read.
pub data Storable<T> { value: T }

pub Storable<T: http.Input + HasDates> is http.Input {
  source = :body

  fn read(request: http.Request, name: Str) -> Storable<T> {
    check_body<T>(request.any_sent())
    Storable { value: request.any_sent().read<T>(name) }
  }
}

fn check_body<T: HasDates>(sent: http.Sent) {
  doc = sent.read<json.Doc>() catch _ { return }  // Reading it as a T gives a better refusal.
  T.check_dates(doc.root()) catch e {
    fail e.copy_path_to(error.bad_request(e.reason_as_sentence()))
  }
}

// ## Finding a body's dates

// This follows a type's fields in the order that they're declared, so a new date is checked too. It
// looks for each under its own name, and would miss one that a Json line renames.
pub trait HasDates reads { check_dates(sent: json.Node) fails json.Error }

Date is HasDates {
  fn check_dates(sent: json.Node) {
    if sent.as_text() is some(text) and Date.parse(text) is not none {
      _ = sent.decode<StorableDate>()
    }
  }
}

Optional<T: HasDates> is HasDates {
  fn check_dates(sent: json.Node) { T.check_dates(sent) }
}

List<T: HasDates> is HasDates {
  fn check_dates(sent: json.Node) {
    for item in sent.as_list() else return { T.check_dates(item) }
  }
}

every record of HasDates is HasDates {
  fn check_dates(sent: json.Node) {
    for field<F> in Self { F.check_dates(sent.at(field.name)) }
  }
}

every wrapper of HasDates is HasDates {
  fn check_dates(sent: json.Node) {
    for _<F> in Self { F.check_dates(sent) }
  }
}

every other type is HasDates {
  fn check_dates(_sent: json.Node) {}
}
