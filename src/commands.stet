// Carries out requests. Nothing here waits, so its tests need no network.
import ./buzzer { brings_back_trouble, has_new_trouble }
import ./panel { keeps_fires, silences_nothing }
import ./protocol { Command, LoadStep, Query }
import ./refusal { Refusal }
import ./simulator { Simulator }
import ./site { Site }
import ./status

// Adds to the site that a connection is loading.
pub fn load(edit draft: Site?, step: LoadStep) {
  edit site = draft else fail Refusal.not_loading
  match step {
    :device(name, zone, kind) => site.add_device(name, zone, kind)
    :confirm(zones, wait) => site.allow_wait(zones, wait)
    :effect(causes, action, targets, delay) => site.add_effect(causes, action, targets, delay)
  }
}

// If this fails, discard the simulator, since it may have been changed.
pub fn run(edit simulator: Simulator, command: Command) {
  // Whatever the command, the history gets each status line that it changes.
  spec start = old simulator
  claim simulator.panel.has_same_site(start.panel)
  claim if succeeds and status.news(start.panel, simulator.panel) returns news {
    every line in news {
      simulator.history.tells(start.history.latest, start.now, line)
    }
  }

  // The panel's rules hold for the devices that a caller names.
  claim command is :reset or keeps_fires(start.panel.zones, simulator.panel.zones)
  claim command is :silence or silences_nothing(start.panel.zones, simulator.panel.zones)
  claim match command {
    :press(name) => every at, device in start.panel.devices {
      if device.name == name and device.is_call_point() {
        succeeds and simulator.panel.has_taken_alarm(at)
      }
    }
    :cable(from, to, condition) => every segment in 0..=start.panel.devices.size {
      if start.panel.joins(segment, from, to) {
        succeeds
          and simulator.panel.wiring.segments
            == start.panel.wiring.segments.with_item_at(segment, condition)
      }
    }
    :reset => fails == any at in 0..start.panel.devices.size { start.panel.is_in_the_way(at) }
    :disable(target, seconds) => succeeds == start.panel.may_disable(target)
      and every at, device in simulator.panel.devices {
        if succeeds and start.panel.covers(target, at) {
          device.disabled_until is some(end) and end == start.now + seconds
        }
      }
    :enable(target) => every at, device in simulator.panel.devices {
      if start.panel.covers(target, at) { succeeds and device.disabled_until is none }
    }
    else => true
  }

  // Whatever was acknowledged before, a new alarm or fault sounds the buzzer, and only ACK stops
  // it.
  claim if succeeds and has_new_trouble(start.panel, simulator.panel) { simulator.is_buzzing }
  claim if start.is_buzzing and command is not :acknowledge { simulator.is_buzzing }

  // A repair sounds the buzzer just when it has news, and never stops it.
  claim if succeeds and command is :cable(_, _, :whole) {
    simulator.is_buzzing
      == (start.is_buzzing
        or simulator.panel.wiring.shows_new_fault(start.panel.wiring)
        or brings_back_trouble(start.panel, simulator.panel))
  } by {
    buzzer.a_cable_sounds_only_for_news(start.panel, simulator.panel)
  }

  match command {
    :smoke(device, level) => simulator.operate(panel => panel.set_smoke(panel.find(device), level))
    :dust(device, level, per_hour) =>
      simulator.operate(panel => panel.set_dust(panel.find(device), level, per_hour))
    :press(device) => simulator.operate(panel => panel.press(panel.find(device)))
    :restore(device) => simulator.operate(panel => panel.restore(panel.find(device)))
    :cable(from, to, condition) =>
      simulator.operate(panel => panel.set_cable(panel.segment_between(from, to), condition))
    :acknowledge => simulator.acknowledge()
    :silence => simulator.silence()
    :reset => simulator.reset()
    :disable(target, seconds) => simulator.disable(target, seconds)
    :enable(target) => simulator.operate(panel => panel.enable(target))
  }
}

// Returns the lines of the answer.
pub fn look_up(simulator: Simulator, query: Query) -> List<Text> {
  match query {
    :status => [simulator.summary()] + status.lines(simulator.panel)
    :history(after) => simulator.history.page_after(after).map(event => event.line())
  }
}
