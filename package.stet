stet 55 sha384:26ddffcae810c9e652173bd82c143449b901fbec22662ef3d37be99e9c436ea6b13803723d2f2c6d0cbd96cded67af8a

// All that this program may access. If its code needs more, stet check says what to add.
limits src/main.stet
  may listen on ($HOST or 127.0.0.1):($PORT or 8080)
  may connect to $DATABASE_URL

  // One file says which rows a statement can reach. Plain SQL can reach any (stet doc POSTGRES).
  only src/access may use server/tables
  nobody may use db.unchecked

  // These tables have to be kept in step, so a route reaches each through its own module.
  only src/order_rows may use src/access.orders
  only src/order_rows, src/sold_sizes may use src/access.pairs
  only src/sold_sizes may use src/access.sold_sizes
  only src/used_labels may use src/access.used_labels

  // The library's callers go by a token that was checked before the request's body arrived. Routes
  // take those of src/access, which look the account up in the request's transaction.
  nobody may use http.SignedIn.admit, http.Staff.admit, http.MaybeStaff.admit
