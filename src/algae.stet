// The algae inside one coral, and what heat does to them. Nothing here knows of any other colony.

// How many algae a coral's tissue has room for.
pub const capacity = 10_000

pub type Share = Int where 0 <= it <= capacity
pub type Percent = Int where 0 <= it <= 100

// How far a week's water is above what corals are used to, in tenths of a degree.
pub type Warmth = Int where 0 <= it <= 50

// The warmth that has built up over recent weeks, in tenths of a degree-week.
pub type Heat = Int where 0 <= it <= 400

// `food` is how well a kind nourishes its host, `vigor` is how much it multiplies in a week given
// room, and `tolerance` is the most heat that it bears.
pub table Kind | food: Percent | vigor: Percent | tolerance: Heat {
  gold         | 100           | 28             | 40
  tan          | 64            | 21             | 80
  rust         | 48            | 16             | 150
}

// Of any two kinds, the one that feeds its host better multiplies faster and bears less heat.
claim every rich: Kind, lean: Kind {
  if rich.food > lean.food { rich.vigor > lean.vigor and rich.tolerance < lean.tolerance }
}

// The percent of every kind that dies in any week. This is the room that lets gold win a colony
// back over a few cool years.
const weekly_turnover = 2

// How many of each kind drift in from the sea in a week, so that none is gone for good.
const weekly_drift = 2

const worst_weekly_loss = 60

pub data Mix { gold: Share, tan: Share, rust: Share } where gold + tan + rust <= capacity

pub type Condition = healthy | pale | bleached

pub fn Mix.share(self, kind: Kind) -> Share {
  match kind {
    :gold => @gold
    :tan => @tan
    :rust => @rust
  }
}

pub fn Mix.total(self) -> Share { @gold + @tan + @rust }

// Takes away this many of a kind, or all of it if there are fewer.
pub fn Mix.without(self, kind: Kind, count: Share) -> Mix {
  left = max(@share(kind) - count, 0)
  match kind {
    :gold => Mix { ..self, gold: left }
    :tan => Mix { ..self, tan: left }
    :rust => Mix { ..self, rust: left }
  }
}

// The kind that gives the coral its color. A tie goes to the more sensitive one.
pub fn Mix.dominant(self) -> Kind {
  claim every kind: Kind { @share(kind) <= @share(result) }

  if @gold >= max(@tan, @rust) { :gold } else if @tan >= @rust { :tan } else { :rust }
}

pub fn Mix.condition(self) -> Condition {
  claim (result is :bleached) == (100 * (@gold + @tan + @rust) < 35 * capacity)
  claim (result is :healthy) == (100 * (@gold + @tan + @rust) >= 70 * capacity)

  match @total() * 100 / capacity {
    0..=34 => :bleached
    35..=69 => :pale
    else => :healthy
  }
}

// How well this mix feeds its host, where tissue that's full of gold gives 100.
pub fn Mix.food(self) -> Percent {
  claim every kind: Kind {
    if @share(kind) == capacity { result == kind.food }
  }

  (@gold * Kind.gold.food + @tan * Kind.tan.food + @rust * Kind.rust.food) / capacity
}

// Neither losing algae nor trading some for a hardier kind ever feeds a coral better.
claim every rich: Mix, lean: Mix {
  if lean.gold <= rich.gold
      and lean.gold + lean.tan <= rich.gold + rich.tan
      and lean.total() <= rich.total() {
    lean.food() <= rich.food()
  }
}

// The percent of a kind that's lost in a week at this heat.
fn Kind.loss(self, heat: Heat) -> Percent {
  min(weekly_turnover + max(heat - @tolerance, 0), worst_weekly_loss)
}

// At no heat does a richer kind fare better than a leaner one, and more heat never helps any kind.
claim every rich: Kind, lean: Kind, heat: Heat {
  if rich.food > lean.food { rich.loss(heat) >= lean.loss(heat) }
}

claim every kind: Kind, less: Heat, more: Heat {
  if less <= more { kind.loss(less) <= kind.loss(more) }
}

fn Mix.survivors(self, kind: Kind, heat: Heat) -> Share {
  claim result <= @share(kind)
  claim if heat <= kind.tolerance { result == @share(kind) * 98 / 100 }

  @share(kind) * (100 - kind.loss(heat)) / 100
}

fn Mix.thinned(self, heat: Heat) -> Mix {
  Mix { gold: @survivors(:gold, heat), tan: @survivors(:tan, heat), rust: @survivors(:rust, heat) }
}

// How many of a kind are added in a week. Each takes at most a third of the room, so all three fit.
fn Mix.offspring(self, kind: Kind, heat: Heat) -> Share {
  claim 3 * result <= capacity - @total()
  claim if heat > kind.tolerance { result == 0 }

  // With this much room, even rust adds more than the weekly turnover takes.
  claim if heat <= kind.tolerance and @total() < 7000 { 25 * result > @share(kind) + 25 }

  if heat > kind.tolerance { return 0 }
  room = capacity - @total()
  min(@share(kind) * kind.vigor * room / (100 * capacity) + weekly_drift, room / 3)
}

fn Mix.regrown(self, heat: Heat) -> Mix {
  Mix {
    gold: @gold + @offspring(:gold, heat),
    tan: @tan + @offspring(:tan, heat),
    rust: @rust + @offspring(:rust, heat),
  }
}

proof fn room_adds_offspring(crowded: Mix, roomy: Mix, kind: Kind, less: Heat, more: Heat) {
  require less <= more <= kind.tolerance
  require roomy.share(kind) == crowded.share(kind) and roomy.total() <= crowded.total()
  claim crowded.offspring(kind, less) <= roomy.offspring(kind, more)

  spec rate = roomy.share(kind) * kind.vigor
  prove rate * (capacity - crowded.total()) <= rate * (capacity - roomy.total())
}

proof fn heat_favors_the_hardy(mix: Mix, kind: Kind, less: Heat, more: Heat) {
  require less <= more <= kind.tolerance
  claim mix.thinned(less).regrown(less).share(kind) <= mix.thinned(more).regrown(more).share(kind)

  // The hotter week leaves no more of any kind, and so at least as much room.
  prove mix.thinned(more).total() <= mix.thinned(less).total()

  room_adds_offspring(mix.thinned(less), mix.thinned(more), kind, less, more)
}

// All that decides whether a coral bleaches: its own algae, and the heat that it has been through.
pub data Tissue { mix: Mix, heat: Heat = 0 }

// An eighth of the heat fades each week.
fn heat_after_week(heat: Heat, warmth: Warmth) -> Heat { heat * 7 / 8 + warmth }

fn Tissue.after_week(self, warmth: Warmth) -> Tissue {
  // A week that's too hot for a kind always drives some of it out.
  claim every kind: Kind {
    if result.heat > kind.tolerance and @mix.share(kind) > 0 {
      result.mix.share(kind) < @mix.share(kind)
    }
  }

  // The hotter it is, the more goes: 1% for each tenth of a degree-week too many, up to 60%.
  claim every kind: Kind {
    if result.heat > kind.tolerance {
      100 * result.mix.share(kind)
        <= @mix.share(kind) * max(100 - (result.heat - kind.tolerance), 40)
    }
  }

  // Heat that every kind bears never costs a healthy coral its color.
  claim if @mix.condition() is :healthy and result.heat <= Kind.gold.tolerance {
    result.mix.condition() is :healthy
  }

  // In a pale or white coral, every kind that bears the week's heat multiplies.
  claim every kind: Kind {
    if @mix.condition() is not :healthy and result.heat <= kind.tolerance {
      result.mix.share(kind) > @mix.share(kind)
    }
  }

  // Heat builds up. A coral feels all of this week's warmth, and at least half of its earlier heat,
  // but never all of it.
  claim warmth + @heat / 2 <= result.heat <= warmth + max(@heat - 1, 0)

  heat = heat_after_week(@heat, warmth)
  Tissue { mix: @mix.thinned(heat).regrown(heat), heat }
}

// What heat drives out leaves room, so a warmer week never sets back a kind that still bears it.
pub proof fn warmth_favors_the_hardy(tissue: Tissue, kind: Kind, cooler: Warmth, warmer: Warmth) {
  require cooler <= warmer and tissue.after_week(warmer).heat <= kind.tolerance
  claim tissue.after_week(cooler).mix.share(kind) <= tissue.after_week(warmer).mix.share(kind)

  heat_favors_the_hardy(
    tissue.mix,
    kind,
    tissue.after_week(cooler).heat,
    tissue.after_week(warmer).heat,
  )
}

pub const weeks_in_year = 52

pub type Weeks = Int where 0 <= it <= weeks_in_year

// The water around a coral in each week of a year.
pub type Water = [Warmth; weeks_in_year]

// The most heat that builds up in this water, in a coral that starts with none.
pub fn most_heat(water: Water) -> Heat {
  var heat: Heat = 0, most: Heat = 0
  for warmth in water {
    heat = heat_after_week(heat, warmth)
    most = max(most, heat)
  }

  most
}

// A coral after the first weeks of a year in this water.
spec fn Tissue.after_weeks(self, water: Water, count: Int) -> Tissue {
  if not 0 < count <= weeks_in_year { return self }
  @after_weeks(water, count - 1).after_week(water[count - 1])
}

// Whether a coral has a white week among the first weeks of a year in this water.
pub spec fn Tissue.has_white_week(self, water: Water, count: Int) -> Bool {
  any week in 1..=count { @after_weeks(water, week).mix.condition() is :bleached }
}

// Whether a coral will be white in any of this many weeks with no warmth. Its heat takes weeks to
// fade, and drives out algae meanwhile, so its color today doesn't tell.
pub fn Tissue.bleaches_within(self, cool_weeks: Weeks) -> Bool {
  claim result == @has_white_week([0; weeks_in_year], cool_weeks)

  var tissue = self
  for week in 0..cool_weeks {
    tissue = tissue.after_week(0)
    prove tissue == @after_weeks([0; weeks_in_year], week + 1)
    if tissue.mix.condition() is :bleached { return true }
  }

  false
}

// Warmth that comes later makes no difference to the weeks before it.
pub proof fn cool_weeks_are_alike(tissue: Tissue, water: Water, count: Weeks) {
  require every week in 0..count { water[week] == 0 }
  claim every week in 0..=count {
    tissue.after_weeks(water, week) == tissue.after_weeks([0; weeks_in_year], week)
  }

  if count > 0 { cool_weeks_are_alike(tissue, water, count - 1) }
}

// How a coral's algae came through a year. `food` is the weekly average.
pub data Outcome { tissue: Tissue, food: Percent, peak_heat: Heat, weeks_bleached: Weeks }

pub fn Tissue.after_year(self, water: Water) -> Outcome {
  claim (result.weeks_bleached > 0) == @has_white_week(water, weeks_in_year)

  // A coral that's never white is at least 35% full, if only of rust, and that feeds it 16.
  claim if result.weeks_bleached == 0 { result.food >= 16 }

  var tissue = self, food = 0, peak_heat: Heat = 0, weeks_bleached = 0
  for week, warmth in water {
    invariant tissue == @after_weeks(water, week)
    invariant (weeks_bleached > 0) == @has_white_week(water, week)
    invariant if weeks_bleached == 0 { food >= 16 * week }

    tissue = tissue.after_week(warmth)
    food += tissue.mix.food()
    if tissue.mix.condition() is :bleached { weeks_bleached += 1 }

    // Heat that's only fading from last summer isn't this year's peak.
    if warmth > 0 { peak_heat = max(peak_heat, tissue.heat) }
  }

  Outcome { tissue, food: food / weeks_in_year, peak_heat, weeks_bleached }
}
