// Why a request was refused.

pub type Refusal =
  | unknown_command
  | bad_arguments          // There are too many words, or too few.
  | bad_value(word: Text)  // A word is malformed or out of range.
  | no_such_event

// What the client is told, after "ERR".
pub fn Refusal.message(self) -> Text {
  match self {
    :unknown_command => "unknown-command"
    :bad_arguments => "bad-arguments"
    :bad_value(word) => "bad-value {word}"
    :no_such_event => "no-such-event"
  }
}
