// Parses a line into a request. README.md lists the commands.
import ./refusal { Refusal }

pub type Request =
  | comment  // A blank line, or one that begins with #. It gets no reply.
  | history(after: Int)

const verbs: List<Text> = ["HISTORY"]

pub fn parse(line: [u8]) -> Request {
  if line.trim().is_empty() or line.trim().starts_with("#") { return :comment }

  // A refusal may repeat a word, so a word mustn't hold anything that could garble the reply.
  if not line.all(byte => byte is ' '..='~' | '\t') { fail Refusal.unknown_command }
  text = line.utf8() else panic("the line is ASCII")
  match text.words().list() {
    ["HISTORY"] => :history(0)
    ["HISTORY", after] => :history(parse_number(after))
    [verb, ..] if verbs.any(known => known == verb) => fail Refusal.bad_arguments
    else => fail Refusal.unknown_command
  }
}

fn parse_number(word: Str) -> Int { word.parse_digits(10) else fail Refusal.bad_value(word) }
