// Refusals that say which field of a request is wrong.
import error { Sentence }
import ./names { Code }

// A 400 that names the field. `reason` follows its name in the message, as in "isn't a center".
pub fn bad_field(field: Str, take reason: Sentence, take code: Sentence) -> error.Error {
  error.with_field(error.bad_request(reason, code: code), field)
}

// Goes through a list of codes, and fails at the first that's a repeat or that `check` refuses.
// That's given the item's own field, such as "backups[1]", and its code.
pub fn check_list(field: Str, codes: [Code], check: fn(Str, Code) fails error.Error) {
  for at, code in codes {
    item = "{field}[{at}]"
    if codes[..at].has(code) {
      fail bad_field(item, "is listed twice", code: "listed_twice")
    }

    check(item, code)
  }
}
