// The relays and breakers that carry out one shedding table during one run.
import ./equipment { Quantity, Stage }
import ./interlock { Interlocks }
import ./relay { Action, Relay }
import ./shedding { Table }
import ./timing
import ./watch { Reading }

pub data RelayEvent { step: Int, stage: Size, action: Action }

// The opening of one load's breaker. If it stopped with a `leader`, `stage` is the one that set off
// the chain.
pub data Shed { step: Int, stage: Size, load: Size, leader: Size? = none }

pub type Breakers {
  pub readonly table: Table,
  pub readonly interlocks: Interlocks,
  pub readonly sheds: List<Shed> = [],
}
  // No load is shed twice.
  claim every later in 0..@sheds.size {
    every earlier in 0..later { @sheds[earlier].load != @sheds[later].load }
  }

  // No load goes that is essential, or that would take an essential load with it.
  claim @table.spares(@interlocks.barred)
  claim every shed in @sheds {
    shed.load < @table.stages_of.size and not @interlocks.barred.has(shed.load)
  }

  // A load is shed only by a stage that lists it, or in its leader's step and after its leader.
  claim every at, shed in @sheds {
    match shed.leader {
      none => @table.stages_of[shed.load].has(shed.stage)
      some(leader) => @interlocks.leader_of[shed.load] == leader and goes_with(@sheds, at, leader)
    }
  }

  // No load is left running once its leader has gone.
  claim every shed in @sheds {
    every load, leader in @interlocks.leader_of {
      if leader == shed.load { @has_shed(load, shed.step) }
    }
  }

// Whether the leader was shed before the shed at this position, and in the same step.
pub spec fn goes_with(sheds: [Shed], at: Int, leader: Int) -> Bool {
  at < sheds.size and any earlier in 0..at {
    sheds[earlier].load == leader and sheds[earlier].step == sheds[at].step
  }
}

pub spec fn Breakers.has_shed(self, load: Int, by_step: Int) -> Bool {
  any shed in @sheds { shed.load == load and shed.step <= by_step }
}

// Whether every load that the table gives to the stage had gone by this step.
pub spec fn Breakers.has_opened(self, stage: Int, by_step: Int) -> Bool {
  every load, assigned in @table.stages_of {
    if assigned.has(stage) { @has_shed(load, by_step) }
  }
}

// Whether the stage lists a load that hasn't gone, by either of its stages or by an interlock.
fn Breakers.has_loads_left(self, stage: Size) -> Bool {
  @table.loads_of(stage).any(load => not @sheds.any(shed => shed.load == load))
}

// Opens those of the stage's breakers that are still closed, and then those that are interlocked
// with them.
fn Breakers.open(edit self, step: Int, stage: Size) {
  proved require every shed in @sheds { shed.step <= step }
  claim @has_opened(stage, step) and identical(@interlocks, old @interlocks)
  claim identical(@table, old @table) and (old @sheds).is_prefix_of(@sheds)
  claim every at in old @sheds.size..@sheds.size {
    @sheds[at].step == step and @sheds[at].stage == stage
  }

  var followed = @sheds.size
  for load in @table.loads_of(stage) {
    if not @sheds.any(shed => shed.load == load) { @sheds.push(Shed { step, stage, load }) }
  }

  // Each round takes the loads that stop directly with those of the round before.
  while followed < @sheds.size {
    invariant old @sheds.size <= followed <= @sheds.size and @has_opened(stage, step)
    invariant every at in 0..followed {
      every load, leader in @interlocks.leader_of {
        if leader == @sheds[at].load { @has_shed(load, @sheds[at].step) }
      }
    }

    round_end = @sheds.size
    for load, leader in @interlocks.leader_of {
      invariant @has_opened(stage, step)
      invariant every at in followed..round_end {
        every done in 0..load {
          if @interlocks.leader_of[done] == @sheds[at].load { @has_shed(done, step) }
        }
      }

      if @sheds[followed..round_end].any(shed => leader == shed.load)
          and not @sheds.any(shed => shed.load == load) {
        @sheds.push(Shed { step, stage, load, leader })
      }
    }

    followed = round_end
  }
}

// The part of a reading that the stage is meant to go by. The code has `Reading.value`, which the
// claims leave alone so that they can't share a slip with it.
pub spec fn own_value(stage: Stage, reading: Reading) -> F64 {
  if stage.quantity is :pressure { reading.bar } else { reading.hz }
}

// Whether the stage's own quantity, read once a step, had been below its setting for its whole
// delay at this step.
pub spec fn may_trip(stage: Stage, step_ms: Int, readings: [Reading], step: Int) -> Bool {
  step_ms > 0
    and stage.delay_ms.ceil_div(step_ms) <= step < readings.size
    and every at in step - stage.delay_ms.ceil_div(step_ms)..step + 1 {
      own_value(stage, readings[at]) < stage.below
    }
}

// Whether the stage could trip one breaker time before this step.
pub spec fn may_shed(stage: Stage, step_ms: Int, readings: [Reading], step: Int) -> Bool {
  step_ms > 0
    and step < readings.size
    and may_trip(stage, step_ms, readings, step - stage.breaker_ms.ceil_div(step_ms))
}

pub spec fn Shed.is_justified(self, stages: [Stage], step_ms: Int, readings: [Reading]) -> Bool {
  @stage < stages.size and may_shed(stages[@stage], step_ms, readings, @step)
}

pub spec fn RelayEvent.is_justified(
  self,
  stages: [Stage],
  step_ms: Int,
  readings: [Reading],
) -> Bool {
  @stage < stages.size
    and if @action is :trips { may_trip(stages[@stage], step_ms, readings, @step) }
}

// The relay of a stage that has loads. `opens_at` is set while its breakers are opening.
type Channel {
  stage: Size,
  quantity: Quantity,
  relay: Relay,
  breaker_steps: Size,
  opens_at: Int? = none,
}
  // Breakers move only for a relay that has tripped.
  claim if @opens_at is not none { @relay.has_tripped }

// Whether it has its own stage's settings, and has been given these readings.
spec fn Channel.follows(self, stages: [Stage], step_ms: Int, readings: [Reading]) -> Bool {
  step_ms > 0
    and @stage < stages.size
    and @quantity == stages[@stage].quantity
    and identical(@relay.below, stages[@stage].below)
    and @relay.delay_steps == stages[@stage].delay_ms.ceil_div(step_ms)
    and @breaker_steps == stages[@stage].breaker_ms.ceil_div(step_ms)
    and (@relay.has_tripped
      or identical(@relay.readings, readings.map(reading => own_value(stages[@stage], reading))))
    and if @opens_at is some(due) {
      may_trip(stages[@stage], step_ms, readings, due - @breaker_steps) and due >= readings.size
    }
}

// Whether it has acted on every step at which its stage could trip.
spec fn Channel.has_missed_nothing(
  self,
  stage: Stage,
  step_ms: Int,
  readings: [Reading],
  breakers: Breakers,
) -> Bool {
  every step in 0..readings.size {
    if may_trip(stage, step_ms, readings, step) {
      @relay.has_tripped and match @opens_at {
        some(due) => due <= step + @breaker_steps
        none => breakers.has_opened(@stage, step + @breaker_steps)
      }
    }
  }
    and if @relay.has_tripped and @opens_at is none {
      breakers.has_opened(@stage, readings.size - 1)
    }
}

pub type Protection {
  channels: List<Channel>,
  pub readonly breakers: Breakers,
  pub readonly relay_events: List<RelayEvent> = [],

  // The settings that it was made with, and the reading that it was given at each step.
  pub readonly stages: ProofOnly<List<Stage>>,
  pub readonly step_ms: ProofOnly<Size>,
  pub readonly readings: ProofOnly<List<Reading>> = proof_only([]),
}
  claim every channel in @channels { channel.follows(@stages, @step_ms, @readings) }
  claim every channel in @channels {
    channel.has_missed_nothing(@stages[channel.stage], @step_ms, @readings, @breakers)
  }

  // Every stage that has loads is in service.
  claim every stage in 0..@stages.size {
    if any assigned in @breakers.table.stages_of { assigned.has(stage) } {
      any channel in @channels { channel.stage == stage }
    }
  }

  // A load goes only when its stage's setting, delay and breaker time have been met.
  claim every shed in @breakers.sheds { shed.is_justified(@stages, @step_ms, @readings) }

  // A relay trips only when its stage's setting and delay have been met.
  claim every event in @relay_events { event.is_justified(@stages, @step_ms, @readings) }

pub fn Protection.new(
  stages: [Stage],
  table: Table,
  interlocks: Interlocks,
  step_ms: Size,
) -> Protection {
  proved require table.spares(interlocks.barred)
  claim identical(result.breakers.interlocks, interlocks)
  claim identical(result.stages, stages) and result.step_ms == step_ms
  claim identical(result.breakers.table, table) and result.readings.is_empty()

  var channels = List<Channel>()
  for at, stage in stages {
    if table.loads_of(at).is_empty() { continue }
    channels.push(Channel {
      stage: at,
      quantity: stage.quantity,
      relay: Relay(stage.below, stage.delay_ms, step_ms),
      breaker_steps: timing.steps_for(stage.breaker_ms, step_ms),
    })
  }

  Protection {
    channels,
    breakers: Breakers { table, interlocks },
    stages: proof_only(stages),
    step_ms: proof_only(step_ms),
  }
}

// Gives each relay this step's reading, and opens the breakers that are due. The stages act in the
// study's order, which settles who sheds a load that is due on two of them.
pub fn Protection.read(edit self, step: Int, reading: Reading) {
  proved require step == @readings.size
  claim identical(@readings, old @readings + [reading])
  claim identical(@stages, old @stages) and @step_ms == old @step_ms
  claim identical(@breakers.table, old @breakers.table)
  claim identical(@breakers.interlocks, old @breakers.interlocks)
  claim (old @breakers.sheds).is_prefix_of(@breakers.sheds)

  @readings = proof_only(@readings + [reading])
  for at, edit channel in @channels {
    invariant every done in 0..at { @channels[done].follows(@stages, @step_ms, @readings) }
    invariant every left in at..@channels.size {
      @channels[left].follows(@stages, @step_ms, old @readings)
    }

    invariant every done in 0..at {
      @channels[done].has_missed_nothing(
        @stages[@channels[done].stage],
        @step_ms,
        @readings,
        @breakers,
      )
    }

    invariant every left in at..@channels.size {
      @channels[left].has_missed_nothing(
        @stages[@channels[left].stage],
        @step_ms,
        old @readings,
        @breakers,
      )
    }

    invariant every each in 0..@channels.size { @channels[each].stage == old @channels[each].stage }

    if channel.relay.read(reading.value(channel.quantity)) is some(action) {
      @relay_events.push(RelayEvent { step, stage: channel.stage, action })
      if action is :trips { channel.opens_at = step + channel.breaker_steps }
    }

    if channel.opens_at is some(due) and due <= step {
      @breakers.open(step, channel.stage)
      channel.opens_at = none
    }
  }
}

// A stage's loads are never late. `readings` may go on past those that the relays were given.
pub proof fn sheds_when_due(protection: Protection, readings: [Reading], stage: Int, step: Int) {
  require 0 <= stage < protection.stages.size and step < protection.readings.size <= readings.size
  require every at, reading in protection.readings { identical(reading, readings[at]) }
  require may_shed(protection.stages[stage], protection.step_ms, readings, step)
  claim protection.breakers.has_opened(stage, step)
}

// Whether more load may be about to go.
pub fn Protection.is_busy(self) -> Bool {
  @channels.any(channel => {
    (channel.relay.is_timing() or channel.opens_at is not none)
      and @breakers.has_loads_left(channel.stage)
  })
}

// The highest setting for this quantity among the stages that still have a load to shed.
pub fn Protection.next_setting(self, quantity: Quantity) -> F64? {
  @channels
    .filter(channel => channel.quantity == quantity and @breakers.has_loads_left(channel.stage))
    .map(channel => channel.relay.below)
    .max()
}
