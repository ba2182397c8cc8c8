// Parses a line into a request. README.md lists the commands.
import ./detector { Detector, Level, Threshold, default_threshold }
import ./device { Kind, Span, max_disablement }
import ./name { Name }
import ./panel { Joint, Target }
import ./refusal { Refusal }
import ./site { Zones }
import ./wiring { Condition }
import ./zone { Action, Delay, max_delay }

const max_advance = 30 * 24 * 3600

pub type Request =
  | comment  // A blank line, or one that begins with #. It gets no reply.
  | site(zones: List<Name>)
  | load(LoadStep)
  | start
  | command(Command)
  | advance(seconds: Size)
  | query(Query)
  | watch(after: Int?)

pub type LoadStep =
  | device(name: Name, zone: Name, kind: Kind)
  | effect(causes: Zones, action: Action, targets: Zones, delay: Delay)
  | confirm(zones: Zones, wait: Delay)

pub type Command =
  | smoke(device: Name, level: Level)
  | dust(device: Name, level: Level, per_hour: Level)
  | press(device: Name)
  | restore(device: Name)
  | cable(from: Joint, to: Joint, condition: Condition)
  | acknowledge
  | silence
  | reset
  | disable(target: Target, seconds: Span)
  | enable(target: Target)

pub type Query = status | history(after: Int)

const verbs: List<Text> = [
  "SITE", "DETECTOR", "CALLPOINT", "SOUNDER", "DOOR", "DAMPER", "EFFECT", "CONFIRM", "START",
  "SMOKE", "DUST", "PRESS", "RESTORE", "BREAK", "SHORT", "REPAIR",
  "ACK", "SILENCE", "RESET", "DISABLE", "ENABLE", "ADVANCE", "STATUS", "HISTORY", "WATCH",
]

pub fn parse(line: [u8]) -> Request {
  if line.trim().is_empty() or line.trim().starts_with("#") { return :comment }

  // A refusal may repeat a word, so a word mustn't hold anything that could garble the reply.
  if not line.all(byte => byte is ' '..='~' | '\t') { fail Refusal.unknown_command }
  text = line.utf8() else panic("the line is ASCII")
  words = text.words().list()
  match words {
    ["SITE", _, ..] => :site(words[1..].map(word => parse_name(word)))
    ["DETECTOR", name, zone] => parse_device(name, zone, :detector(Detector(default_threshold)))
    ["DETECTOR", name, zone, threshold] =>
      parse_device(name, zone, :detector(Detector(parse_threshold(threshold))))
    ["CALLPOINT", name, zone] => parse_device(name, zone, :call_point(false))
    ["SOUNDER", name, zone] => parse_device(name, zone, :sounder)
    ["DOOR", name, zone] => parse_device(name, zone, :door)
    ["DAMPER", name, zone] => parse_device(name, zone, :damper)
    ["EFFECT", causes, action, targets] => parse_effect(causes, action, targets, 0)
    ["EFFECT", causes, action, targets, delay] =>
      parse_effect(causes, action, targets, parse_seconds(delay, max_delay))
    ["CONFIRM", zones, wait] => :load(:confirm(parse_zones(zones), parse_seconds(wait, max_delay)))
    ["START"] => :start

    ["SMOKE", device, level] => :command(:smoke(parse_name(device), parse_level(level)))
    ["DUST", device, level] => :command(:dust(parse_name(device), parse_level(level), 0))
    ["DUST", device, level, per_hour] =>
      :command(:dust(parse_name(device), parse_level(level), parse_level(per_hour)))
    ["PRESS", device] => :command(:press(parse_name(device)))
    ["RESTORE", device] => :command(:restore(parse_name(device)))
    ["BREAK", from, to] => :command(:cable(parse_joint(from), parse_joint(to), :broken))
    ["SHORT", from, to] => :command(:cable(parse_joint(from), parse_joint(to), :shorted))
    ["REPAIR", from, to] => :command(:cable(parse_joint(from), parse_joint(to), :whole))

    ["ACK"] => :command(:acknowledge)
    ["SILENCE"] => :command(:silence)
    ["RESET"] => :command(:reset)
    ["DISABLE", "ZONE", zone, time] => :command(:disable(:zone(parse_name(zone)), parse_span(time)))
    ["DISABLE", device, time] if device != "ZONE" =>
      :command(:disable(:device(parse_name(device)), parse_span(time)))
    ["ENABLE", "ZONE", zone] => :command(:enable(:zone(parse_name(zone))))
    ["ENABLE", device] if device != "ZONE" => :command(:enable(:device(parse_name(device))))
    ["ADVANCE", time] => :advance(parse_seconds(time, max_advance))

    ["STATUS"] => :query(:status)
    ["HISTORY"] => :query(:history(0))
    ["HISTORY", after] => :query(:history(parse_number(after)))
    ["WATCH"] => :watch(none)
    ["WATCH", after] => :watch(parse_number(after))

    [verb, ..] if verbs.any(known => known == verb) => fail Refusal.bad_arguments
    else => fail Refusal.unknown_command
  }
}

fn parse_device(name: Str, zone: Str, kind: Kind) -> Request {
  :load(:device(parse_name(name), parse_name(zone), kind))
}

fn parse_effect(causes: Str, action: Str, targets: Str, delay: Delay) -> Request {
  :load(:effect(parse_zones(causes), parse_action(action), parse_zones(targets), delay))
}

fn parse_joint(word: Str) -> Joint {
  claim if succeeds { result.word() == word }

  match word {
    "OUT" => :out
    "RETURN" => :back
    else => :device(parse_name(word))
  }
}

fn parse_zones(word: Str) -> Zones {
  if word == "*" { :all } else { :one(parse_name(word)) }
}

fn parse_action(word: Str) -> Action { Action.from_name(word) else fail Refusal.bad_value(word) }

fn parse_name(word: Str) -> Name { Name.of(word) else fail Refusal.bad_value(word) }

fn parse_number(word: Str) -> Int { word.parse_digits(10) else fail Refusal.bad_value(word) }

fn parse_level(word: Str) -> Level {
  Level.of(parse_number(word)) else fail Refusal.bad_value(word)
}

fn parse_threshold(word: Str) -> Threshold {
  Threshold.of(parse_number(word)) else fail Refusal.bad_value(word)
}

fn parse_span(word: Str) -> Span {
  Span.of(parse_seconds(word, max_disablement)) else fail Refusal.bad_value(word)
}

// Reads a time such as 90s, 5m, 12h or 30d.
fn parse_seconds(word: Str, limit: Size) -> Size {
  claim if succeeds { result <= limit }

  unit = match word.last_bytes(1) {
    "s" => 1
    "m" => 60
    "h" => 3600
    "d" => 24 * 3600
    else => fail Refusal.bad_value(word)
  }

  count = word[..word.size - 1].parse_digits(10) else fail Refusal.bad_value(word)
  if count > limit / unit { fail Refusal.bad_value(word) }
  count * unit
}
