// Adds seconds up by mode. Heat and electricity can only get in together, from one Measurement.
import server/store
import ./alignment { Measurement }
import ./modes { Mode }

// Heat and electricity are in millijoules.
pub data Totals { seconds: Int = 0, heat: Int = 0, electricity: Int = 0 }

pub fn Totals.plus(self, other: Totals) -> Totals {
  Totals {
    seconds: @seconds + other.seconds,
    heat: @heat + other.heat,
    electricity: @electricity + other.electricity,
  }
}

// Heat delivered per unit of electricity, which is the COP.
pub fn Totals.efficiency(self) -> F64? {
  if @electricity > 0 { F64(@heat) / F64(@electricity) } else { none }
}

pub type Tally {
  heating: Totals = Totals {},
  hot_water: Totals = Totals {},
  defrost: Totals = Totals {},
  standby: Totals = Totals {},
  pub readonly unknown_seconds: Int = 0,
}

pub Tally is store.Row

pub fn Tally.new() -> Tally { Tally {} }

pub fn Tally.in_mode(self, mode: Mode) -> Totals {
  match mode {
    :heating => @heating
    :hot_water => @hot_water
    :defrost => @defrost
    :standby => @standby
  }
}

// What it took to keep the rooms warm, which includes defrosting and standby.
pub fn Tally.rooms(self) -> Totals {
  claim result.heat == @heating.heat + @defrost.heat + @standby.heat
  claim result.electricity == @heating.electricity + @defrost.electricity + @standby.electricity

  @heating.plus(@defrost).plus(@standby)
}

pub fn Tally.measured(self) -> Totals { @rooms().plus(@hot_water) }

// This is `seconds` for claims, where it can't overflow.
pub spec fn Tally.counted(self) -> Int {
  @heating.seconds + @hot_water.seconds + @defrost.seconds + @standby.seconds + @unknown_seconds
}

pub fn Tally.seconds(self) -> Int {
  claim result == @counted()

  @measured().seconds + @unknown_seconds
}

pub fn Tally.add_unknown_seconds(edit self, count: Size) { @unknown_seconds += count }

pub fn Tally.add_second(edit self, mode: Mode, measured: Measurement) {
  // The second goes to its own mode with its heat and electricity, and nowhere else.
  claim @in_mode(mode).seconds == (old self).in_mode(mode).seconds + 1
  claim @in_mode(mode).heat == (old self).in_mode(mode).heat + modes.heat(measured)
  claim @in_mode(mode).electricity
    == (old self).in_mode(mode).electricity + modes.electricity(measured)
  claim every other: Mode {
    other == mode or @in_mode(other) == (old self).in_mode(other)
  }

  claim @unknown_seconds == old @unknown_seconds

  second = Totals {
    seconds: 1,
    heat: modes.heat(measured),
    electricity: modes.electricity(measured),
  }

  match mode {
    :heating => @heating = @heating.plus(second)
    :hot_water => @hot_water = @hot_water.plus(second)
    :defrost => @defrost = @defrost.plus(second)
    :standby => @standby = @standby.plus(second)
  }
}

pub fn Tally.add(edit self, other: Tally) {
  claim every mode: Mode {
    @in_mode(mode) == (old self).in_mode(mode).plus(other.in_mode(mode))
  }

  claim @counted() == (old self).counted() + other.counted()

  @heating = @heating.plus(other.heating)
  @hot_water = @hot_water.plus(other.hot_water)
  @defrost = @defrost.plus(other.defrost)
  @standby = @standby.plus(other.standby)
  @unknown_seconds += other.unknown_seconds
}
