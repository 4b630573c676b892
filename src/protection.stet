// The relays and breakers that carry out one shedding table during one run.
import ./equipment { Stage }
import ./relay { Action, Relay }
import ./shedding { Table }

pub data RelayEvent { step: Int, stage: Size, action: Action }

// The opening of one load's breaker.
pub data Shed { step: Int, stage: Size, load: Size }

pub type Breakers { pub readonly table: Table, pub readonly sheds: List<Shed> = [] }
  // No load is shed twice.
  claim every later in 0..@sheds.size {
    every earlier in 0..later { @sheds[earlier].load != @sheds[later].load }
  }

  // A load is shed only by its own stage in the table, and never if it's essential.
  claim every shed in @sheds {
    shed.load < @table.stage_of.size
      and @table.stage_of[shed.load] == shed.stage
      and not @table.is_essential[shed.load]
  }

// Opens those of the stage's breakers that are still closed.
fn Breakers.open(edit self, step: Int, stage: Size) {
  for load in @table.loads_of(stage) {
    if not @sheds.any(shed => shed.load == load) { @sheds.push(Shed { step, stage, load }) }
  }
}

// The relay of a stage that has loads. `opens_at` is set while its breakers are opening.
type Channel { stage: Size, relay: Relay, breaker_steps: Size, opens_at: Int? = none }
  // Breakers move only for a relay that has tripped.
  claim if @opens_at is not none { @relay.has_tripped }

pub type Protection {
  channels: List<Channel>,
  pub readonly breakers: Breakers,
  pub readonly relay_events: List<RelayEvent> = [],
}

pub fn Protection.new(stages: [Stage], table: Table, step_ms: Size) -> Protection {
  var channels = List<Channel>()
  for at, stage in stages {
    if not table.stage_of.has(at) { continue }
    channels.push(Channel {
      stage: at,
      relay: Relay(stage.below_hz, stage.delay_ms, step_ms),
      breaker_steps: relay.steps_for(stage.breaker_ms, step_ms),
    })
  }

  Protection { channels, breakers: Breakers { table } }
}

// Gives each relay this step's reading, and opens the breakers that are due.
pub fn Protection.read(edit self, step: Int, hz: F64) {
  for edit channel in @channels {
    if channel.relay.read(hz) is some(action) {
      @relay_events.push(RelayEvent { step, stage: channel.stage, action })
      if action is :trips { channel.opens_at = step + channel.breaker_steps }
    }

    if channel.opens_at is some(due) and due <= step {
      @breakers.open(step, channel.stage)
      channel.opens_at = none
    }
  }
}

// Whether more load may be about to go.
pub fn Protection.is_busy(self) -> Bool {
  @channels.any(channel => channel.relay.is_timing() or channel.opens_at is not none)
}
