// Why a request was refused, and the word that follows ERR in its reply.
pub table Refusal | word: Str {
  too_long        | "TOOLONG"
  missing         | "MISSING"
  malformed       | "MALFORMED"
  unknown         | "UNKNOWN"
  conflict        | "CONFLICT"
  sequence        | "SEQUENCE"
  busy            | "BUSY"
  duplicate       | "DUPLICATE"
  full            | "FULL"
}
