stet 55 sha384:26ddffcae810c9e652173bd82c143449b901fbec22662ef3d37be99e9c436ea6b13803723d2f2c6d0cbd96cded67af8a

// All that this program may access. If its code needs more, stet check says what to add.
limits src/main.stet
  may listen on ($HOST or 127.0.0.1):($PORT or 8080)
  may connect to $DATABASE_URL

  // One file says which rows a statement can reach.
  only src/access may use server/tables
  nobody may use db.unchecked

  // No route can change options without going through review.submit, or a director's approval.
  only src/changes may use src/access.editable
  only src/review may use src/changes.Change.apply
  only src/review, src/decisions may use src/review.attempt, src/access.changes_to_log

  // Handlers take typed inputs, and don't read a request by hand.
  only src/inputs may use http.Request.any_sent
