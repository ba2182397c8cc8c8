// The ordered record of what has happened. Events are numbered from 1, and a number is never
// reused, so a reader can tell when older events have been dropped.
import shared_state { Queue, Visitor }
import ./refusal { Refusal }

const max_events = 100_000
const page_size = 1_000

pub data Event { number: Int, time: Int, text: Text }

pub fn Event.line(self) -> Text { "{@number} {@time} {@text}" }

pub type History { events: Queue<Event> = Queue(), pub readonly latest: Int = 0 }

pub fn History.new() -> History { History {} }

pub fn History.visit_tables(edit self, edit visitor: Visitor) { @events.visit(edit visitor) }

pub fn History.add(edit self, time: Int, take text: Text) {
  @latest += 1
  @events.push_back(Event { number: @latest, time, text })
  if @events.size() > max_events { @events.pop_front() }
}

// A number that's too high may be from before a restart, and its reader would miss alarms.
pub fn History.check_number(self, number: Int) {
  if number > @latest { fail Refusal.no_such_event }
}

// Returns the oldest events that come after the given number, a page at most.
pub fn History.page_after(self, number: Int) -> List<Event> {
  @check_number(number)
  unread = min(@latest - number, @events.size())
  first = @events.size() - unread
  List.filled_by(min(unread, page_size), offset => {
    @events.get(first + offset) else panic("the page is inside the queue")
  })
}
