// The mill's equipment and settings, as the engineer enters them. The ranges are far wider than
// any mill needs. They keep every divisor above zero, and every float finite.
import json { Json }

pub type Name = Text where not it.is_blank(), "can't be blank"
pub type Positive = F64 where 0.001 <= it <= 1e6, "must be from 0.001 to 1000000"
pub type Amount = F64 where 0.0 <= it <= 1e6, "must be from 0 to 1000000"
pub type Milliseconds = Int where 0 <= it <= 86_400_000

// A load's power is exact, so that two tables that shed the same power tie exactly.
pub type Thousandths = Decimal(3)
pub type Megawatts = Thousandths where 0 <= it <= 1_000_000
pub type Weight = Int where 1 <= it <= 1_000_000
pub type SpeedExponent = Int where 0 <= it <= 3

// Two flows or powers that differ by less than this differ only by rounding.
pub const rounding = 1e-9

// A turbine, its governor and its generator.
pub data Generator is Json {
  name: Name,
  rated_mva: Positive,
  inertia_s: Positive,  // The inertia constant H, on `rated_mva`.
  max_mw: Positive,     // With the valve wide open, at the boiler's setpoint.
  droop_percent: Positive,
  governor_lag_s: Positive,
  turbine_lag_s: Positive,
  steam_t_per_mwh: Positive,
}

// The kinetic energy at nominal speed.
pub fn Generator.stored_mj(self) -> F64 { @inertia_s * @rated_mva }

// How much more power the governor asks for, for each unit of speed that is lost.
pub fn Generator.gain_mw(self) -> F64 { @max_mw * 100.0 / @droop_percent }

// The shortest of the two lags and the time constant of the loop through rotor and governor.
pub fn Generator.fastest_response_s(self) -> F64 {
  min(min(@governor_lag_s, @turbine_lag_s), 2.0 * @stored_mj() / @gain_mw())
}

// All the boilers on the one steam header.
pub data Boiler is Json {
  setpoint_bar: Positive,
  relief_bar: Positive,
  storage_kg_per_bar: Positive,
  firing_lag_s: Positive,
  max_t_per_h: Positive,
} where setpoint_bar < relief_bar, "relief_bar must be above setpoint_bar"

// The shorter of the firing's lag and the time that the storage lasts at this flow.
pub fn Boiler.fastest_response_s(self, t_per_h: F64) -> F64 {
  min(@firing_lag_s, @storage_kg_per_bar * @setpoint_bar / (t_per_h / 3.6))
}

pub data Load is Json {
  name: Name,
  mw: Megawatts,
  essential: Bool,  // This has no default, so that forgetting it can't get a feed pump shed.
  weight: Weight = 1,  // The disruption for each megawatt that is shed.
  inertia_s: Amount = 0.0,  // The motors' inertia constant H, on `mw`.
  speed_exponent: SpeedExponent = 1,  // Power varies as this power of the frequency.
  steam_t_per_h: F64 = 0.0,  // The part of the process steam that goes when the load is shed.
  stops_with: Text? = none,  // The name of the load that takes this one with it when it is shed.
}

// What a relay reads.
pub table Quantity | unit: Str {
  frequency        | "Hz"
  pressure         | "bar"
}

// An underfrequency or low-pressure relay, and the breakers that it opens.
pub data Stage {
  name: Name,
  quantity: Quantity,
  below: F64,  // The setting, in the quantity's unit.
  delay_ms: Milliseconds,
  breaker_ms: Milliseconds,
}

// What it takes to survive.
pub data Limits is Json {
  min_hz: Positive,
  max_hz: Positive,
  settled_min_hz: Positive,
  settled_max_hz: Positive,
  settled_for_ms: Milliseconds = 2000,
  min_bar: Positive,
}
