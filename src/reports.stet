// What the player is told each season, and at the end.
import ./algae { Condition, Heat, Kind }
import ./games { Game, goal_cover }
import ./maps
import ./places { Exposure, Place, Zone }
import ./reefs { Reef }
import ./starvation
import ./tenths
import ./weather { Summer, cool_weeks, last_summer }

// A zone's heat, and the algae that can't bear it.
fn heat_line(zone: Zone, heat: Heat) -> Text {
  hurt = Kind.all.filter(kind => heat > kind.tolerance).map(kind => kind.name)
  warning = if hurt.is_empty() { "" } else { "  too hot for {hurt.join(", ")}" }
  "  {zone.name.pad_end(5)} {tenths.text(heat).pad_start(4)}{warning}"
}

fn heat_by_zone(summer: Summer) -> Text {
  Zone.all.map(zone => heat_line(zone, algae.most_heat(summer.water(Exposure { zone })))).join("\n")
}

fn heat_under_shade(summer: Summer) -> Text {
  heats = Zone.all.map(zone => {
    heat = algae.most_heat(summer.water(Exposure { zone, is_shaded: true }))
    "{zone.name} {tenths.text(heat)}"
  })

  "  under shade: {heats.join(", ")}"
}

fn forecast(summer: Summer) -> Text {
  warning = if summer.is_called_heatwave { " (a heatwave)" } else { "" }
  heading = "Heat forecast for summer {summer.number} of {last_summer}{warning}:"
  "{heading}\n{heat_by_zone(summer)}\n{heat_under_shade(summer)}"
}

fn census(reef: Reef) -> Text {
  counts = Condition.all.map(condition => "{reef.places_in(condition).size} {condition.name}")
  "Coral covers {reef.cover()}% of the rock (goal {goal_cover}%). Colonies: {counts.join(", ")}."
}

// A whole line, or nothing if there's no place to name.
fn warning_line(warning: Str, named: [Place]) -> Text {
  if named.is_empty() { return "" }
  names = named.map(place => "{place}")
  "{warning}: {names.join(", ")}.\n"
}

fn starvation_warnings(reef: Reef) -> Text {
  white = reef.places_in(:bleached)
  turning_white = starvation.places_turning_white(reef)
  warning_line("White coral may starve further next year", white)
    + warning_line("Pale coral will turn white and starve next year", turning_white)
}

pub fn boat(game: Game) -> Text {
  var line = "{game.dives_left.with_noun("dive", "dives")} left."
  centers = game.cloths.map(center => "{center}")
  if not centers.is_empty() { line.add(" Cloths up: {centers.join(", ")}.") }
  fragments = game.reef.tub.map(fragment => {
    "#{fragment.tag} ({fragment.tissue.mix.dominant().name} {fragment.size})"
  })

  if not fragments.is_empty() { line.add(" In the tub: {fragments.join(", ")}.") }
  line
}

fn verdict(cover: Int) -> Str {
  if cover >= goal_cover + 15 {
    "Coral runs from the flat to the deep, and the water is loud with fish."
  } else if cover >= goal_cover {
    "The reef is back. Parrotfish will keep the seaweed down from here."
  } else if cover >= goal_cover - 25 {
    "There are real coral gardens now, but the gaps between them haven't closed."
  } else if cover >= goal_cover - 50 {
    "A few thickets hold on. Another team will have to finish the work."
  } else {
    "Seaweed sways where the reef was."
  }
}

// The map, and what the player needs in order to choose the next dive.
pub fn status(game: Game) -> Text {
  ahead = if game.forecast() is some(summer) {
    "{starvation_warnings(game.reef)}{forecast(summer)}\n{boat(game)}"
  } else {
    "After {last_summer} summers, the boat comes home.\n{verdict(game.reef.cover())}"
  }

  "{maps.draw(game.reef, game.cloths)}\n\n{census(game.reef)}\n{ahead}"
}

fn deaths(reef: Reef, summer: Summer) -> List<Text> {
  reef.losses.filter_map(loss => {
    if loss.colony.history.last()?.summer != summer.number { return none }
    "#{loss.colony.tag} at {try loss.place}"
  })
}

// The news of the summer that has just passed, and then the status.
pub fn season(game: Game) -> Text {
  require game.summers_passed > 0

  summer = game.past_summers()[game.summers_passed - 1]
  label = if summer.is_called_heatwave { ": a heatwave" } else { "" }
  var news = "=== Summer {summer.number}{label} ===\nThe heat reached:\n{heat_by_zone(summer)}\n"
  if game.last_summer_had_shade { news.add("{heat_under_shade(summer)}\n") }
  dead = deaths(game.reef, summer)
  if not dead.is_empty() { news.add("Died: {dead.join(", ")}.\n") }
  "{news}\n{status(game)}"
}
