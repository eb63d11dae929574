// Why a request was refused, and the word that follows ERR in its reply.
pub table Refusal | word: Str {
  too_long        | "TOOLONG"
  missing         | "MISSING"
  malformed       | "MALFORMED"
  unknown         | "UNKNOWN"
  no_run          | "NORUN"
  no_event        | "NOEVENT"
  conflict        | "CONFLICT"
  sequence        | "SEQUENCE"
  busy            | "BUSY"
  closed          | "CLOSED"
  duplicate       | "DUPLICATE"
  state           | "STATE"
  clock           | "CLOCK"
  lane            | "LANE"
  stale           | "STALE"
  review          | "REVIEW"
  full            | "FULL"
}
