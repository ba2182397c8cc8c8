// The ordered record of what has happened. Events are numbered from 1, and a number is never
// reused, so a reader can tell when older events have been dropped.
import shared_state { Queue, Visitor }
import ./refusal { Refusal }

const max_events = 100_000
const page_size = 1_000

pub data Event { number: Int, time: Int, text: Text }

pub fn Event.line(self) -> Text { "{@number} {@time} {@text}" }

pub type History {
  events: Queue<Event> = Queue(),
  pub readonly latest: Int = 0,

  // Every event that was ever added. A Queue has no claims, so it's only tested that `events` gives
  // the latest of these back.
  pub readonly told: ProofOnly<List<Event>> = proof_only([]),
}
  claim @told.size == @latest
  claim every at, event in @told { event.number == at + 1 }

pub fn History.new() -> History { History {} }

pub fn History.visit_tables(edit self, edit visitor: Visitor) { @events.visit(edit visitor) }

pub fn History.add(edit self, time: Int, take text: Text) {
  claim @told == old @told + [Event { number: @latest, time, text }]

  @latest += 1
  event = Event { number: @latest, time, text }
  @told = proof_only(@told + [event])
  @events.push_back(event)
  if @events.size() > max_events { @events.pop_front() }
}

pub fn History.add_all(edit self, time: Int, texts: [Text]) {
  claim (old @told).is_prefix_of(@told) and @latest == old @latest + texts.size
  claim every at, text in texts { @told[old @latest + at].text == text }
  claim every at in old @latest..@latest { @told[at].time == time }

  for text in texts { @add(time, text) }
}

// A number that's too high may be from before a restart, and its reader would miss alarms.
pub fn History.check_number(self, number: Int) {
  if number > @latest { fail Refusal.no_such_event }
}

// Returns the oldest events that come after the given number, a page at most.
pub fn History.page_after(self, number: Int) -> List<Event> {
  @check_number(number)
  unread = min(@latest - number, @events.size())
  first = @events.size() - unread
  List.filled_by(min(unread, page_size), offset => {
    @events.get(first + offset) else panic("the page is inside the queue")
  })
}

// ## Terms for claims

// Whether an event after that number has that time and text.
pub spec fn History.tells(self, number: Int, time: Int, text: [u8]) -> Bool {
  any event in @told {
    event.number > number and event.time == time and event.text == text
  }
}
