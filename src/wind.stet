// The reservoir that everything in the organ draws from, and the account of its air.
//
// Air is counted in microliters and time in ticks of a millisecond, so a flow of one milliliter a
// second is one unit a tick.

pub const ticks_per_second = 1000
pub const units_per_milliliter = 1000

// Pressure is in thousandths of what the pipes were tuned at.
pub const full_pressure = 1000
pub type Pressure = Int where 0 <= it <= full_pressure

// The air runs short below this, where the pipes are more than 22 cents flat.
pub const enough_pressure = 900

// A cubic meter is far more than any organ holds, and its square in units still fits an Int.
pub const max_milliliters = 1_000_000
pub type Milliliters = Int where 1 <= it <= max_milliliters

pub type Air = Int where it >= 0
type Level = Int where 0 <= it <= max_milliliters * units_per_milliliter

pub type Reservoir {
  size: Milliliters,
  pub readonly stored: Level,
  pub readonly pumped: Air,
  pub readonly played: Air,
  pub readonly spilled: Air,
}
  claim @pumped == @stored + @played + @spilled
  claim @stored <= @size * units_per_milliliter

// Returns a reservoir that has just been pumped full, as it is before the book goes in.
pub fn Reservoir.primed(size: Milliliters) -> Reservoir {
  claim result.stored == result.capacity() and result.played == 0 and result.spilled == 0

  air = size * units_per_milliliter
  Reservoir { size, stored: air, pumped: air, played: 0, spilled: 0 }
}

pub fn Reservoir.capacity(self) -> Level { @size * units_per_milliliter }

// The springs hold full pressure down to this level. Below it, the pressure falls with the air.
fn Reservoir.half_full(self) -> Level { @capacity() / 2 }

pub spec fn pressure_at(capacity: Int, stored: Int) -> Int {
  if stored >= capacity / 2 { 1000 } else { stored * 1000 / max(capacity / 2, 1) }
}

// What's stored after a tick.
pub spec fn level_after(capacity: Int, stored: Int, supply: Int, demand: Int) -> Int {
  opaque

  half = max(capacity / 2, 1)
  drawn = if stored >= half { min(demand, stored) } else { min(demand, half) * stored / half }
  min(stored - drawn + supply, capacity)
}

pub fn Reservoir.pressure(self) -> Pressure {
  claim result == pressure_at(@capacity(), @stored)

  if @stored >= @half_full() { full_pressure } else { @stored * full_pressure / @half_full() }
}

// Runs for one tick. The open valves would take `demand` at full pressure, and get less in
// proportion as it falls. Then the feeders add `supply`, and the spill valve lets out the excess.
pub fn Reservoir.step(edit self, supply: Air, demand: Air) {
  claim @capacity() == (old self).capacity()
  claim @stored == level_after(@capacity(), old @stored, supply, demand)
  claim @pumped == old @pumped + supply
  claim old @played <= @played <= old @played + demand
  claim @spilled == old @spilled or (@spilled > old @spilled and @stored == @capacity())

  // At full pressure, the valves get all that they ask for, if there's that much.
  claim if (old self).pressure() == full_pressure {
    @played == old @played + min(demand, old @stored)
  }

  drawn = @draw(demand)
  offered = @stored - drawn + supply
  kept = min(offered, @capacity())

  @stored = kept
  @pumped += supply
  @played += drawn
  @spilled += offered - kept
}

fn Reservoir.draw(self, demand: Air) -> Level {
  claim result <= @stored and result <= demand

  half = @half_full()
  if @stored >= half { min(demand, @stored) } else { min(demand, half) * @stored / half }
}
