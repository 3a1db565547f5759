// The replies that a review, a launch, a resume or a new cap gets when it can't go ahead.
import error
import json { Json }
import server/http
import ./pages { TooTangled }
import ./warnings { Warning }

data Refused is Json { error: Text, code: Text = "refused", warnings: List<Warning> }
data Unreviewed is Json { error: Text, code: Text = "unreviewed", sequences: List<Text> }

// These two are replies and not failures, so they don't undo what their transaction has written.
pub fn refused(why: Str, take shown: List<Warning>) -> http.Response {
  http.json(409, json.encode(Refused { error: why, warnings: shown }))
}

pub fn unreviewed(take others: List<Text>) -> http.Response {
  why =
    "With what has launched since, it makes a loop or a repeated offer that no review has shown."
  http.json(409, json.encode(Unreviewed { error: why, sequences: others }))
}

pub fn review_changed() -> error.Error {
  error.conflict("The review has changed, so read it again.", code: "review_changed")
}

pub fn too_tangled(tangled: TooTangled) -> error.Error {
  if tangled.problem != :over_cap {
    return error.new(
      422,
      "A problem between strands blocks a launch, but has too many steps to show. Look for a loop that barely waits.",
      code: "too_tangled",
    )
  }

  error.new(
    422,
    "A route is over the cap, but its week has too many steps to show. Look for starts that multiply the strands, or a loop that barely waits.",
    code: "too_tangled",
  )
}
