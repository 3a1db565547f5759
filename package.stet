stet 55 sha384:26ddffcae810c9e652173bd82c143449b901fbec22662ef3d37be99e9c436ea6b13803723d2f2c6d0cbd96cded67af8a

// All that this program may access.
limits src/main.stet
  may listen on ($HOST or 127.0.0.1):($PORT or 8080)
  may connect to $DATABASE_URL

  // One file says which rows a statement can reach. Plain SQL can reach any.
  only src/access may use server/tables
  nobody may use db.unchecked

  // The library checks a token before the body arrives, so its callers may have lost theirs since.
  only src/access may use http.SignedIn.admit, http.Staff.admit

  // One file changes what's live.
  only src/live may use src/access.launches_for_reviewer, src/access.policy_for_reviewer
  only src/live may use src/access.stopped_for_reviewer, src/spells.begin, src/spells.end
  only src/spells may use src/access.spells_for_reviewer

  // Each of these has one caller, whose claim says what it's given.
  only src/launches may use src/live.launch, src/live.resume
  only src/policy may use src/live.set_cap
