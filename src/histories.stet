// The team's logbook: the history of any colony, living or lost, and a list of the living.
import unicode { Align }
import ./algae { Kind, Mix, capacity }
import ./colonies { Colony, Entry, Survey, seaweed_toll }
import ./places { Place }
import ./reefs { Reef }
import ./tenths

const bar_width = 10
const algae_per_letter = capacity / bar_width

// Draws a mix as a bar, such as GGGGGTTR.., where the dots are empty room. Each letter goes to the
// kind that has the most still to show, so that a smaller share never looks the larger.
fn mix_bar(mix: Mix) -> Text {
  var unshown = mix, letters = List<Kind>()
  for _ in 0..(mix.total() + algae_per_letter / 2) / algae_per_letter {
    kind = unshown.dominant()
    letters.push(kind)
    unshown = unshown.without(kind, algae_per_letter)
  }

  runs = Kind.all.map(kind => {
    kind.name.first_bytes(1).upper_ascii().repeat(letters.count(letter => letter == kind))
  })

  runs.join("").pad_end(bar_width, '.')
}

fn percents(mix: Mix) -> List<Text> { Kind.all.map(kind => "{mix.share(kind) * 100 / capacity}") }

// How a colony ended its year. "Healthy" beside weeks of starving would look like a mistake.
fn ending(survey: Survey) -> Str {
  if survey.size == 0 { return "died" }
  condition = survey.mix.condition()
  if condition is :healthy and survey.weeks_bleached > 0 { "recovered" } else { condition.name }
}

fn survey_notes(survey: Survey) -> Text {
  var notes: List<Text> = [ending(survey)]
  if survey.weeks_bleached > 0 { notes.push("starved {survey.weeks_bleached} wk") }
  if survey.seaweed_sides > 0 { notes.push("seaweed -{survey.seaweed_sides * seaweed_toll}") }
  if survey.was_shaded { notes.push("shaded") }
  notes.join(", ")
}

// A row of a history. An event leaves out what it doesn't change.
fn row(summer: Int, note: Str, size: Int? = none, mix: Mix? = none, heat: Str = "") -> List<Text> {
  var cells: List<Text> = ["{summer}", size.map(known => "{known}") else "", heat]
  if mix is some(known) {
    cells += percents(known) + [mix_bar(known)]
  } else {
    cells.grow_by(4, "")
  }

  cells.push(note)
  cells
}

fn entry_row(entry: Entry) -> List<Text> {
  summer = entry.summer
  match entry.event {
    :found(size, mix) => row(summer, "found growing wild", size, mix)
    :cut_from(parent, size, mix) => row(summer, "cut from #{parent}", size, mix)
    :gave(fragment, size, left) => row(summer, "{size} cut off as #{fragment}", left)
    :planted(place) => row(summer, "planted at {place}")
    :dropped => row(summer, "dropped overboard")
    :surveyed(seen) if seen.size == 0 =>
      row(summer, survey_notes(seen), 0, heat: tenths.text(seen.peak_heat))
    :surveyed(seen) =>
      row(summer, survey_notes(seen), seen.size, seen.mix, tenths.text(seen.peak_heat))
  }
}

fn history(colony: Colony, whereabouts: Str) -> Text {
  var rows: List<List<Text>> = [["Summer", "Size", "Heat", "G%", "T%", "R%", "Algae"]]
  rows += colony.history.map(entry_row)
  entries = unicode.format_table(rows, List.filled(6, Align.right))
  "Colony #{colony.tag}, {whereabouts}\n{entries.trim_end()}"
}

pub fn of_place(reef: Reef, place: Place) -> Text? {
  claim (result is not none) == (reef.at(place) is :coral(_))

  :coral(colony) = reef.at(place) else return none
  history(colony, "at {place} on the {place.zone().name}")
}

pub fn of_tag(reef: Reef, tag: Int) -> Text? {
  claim (result is not none) == (1 <= tag <= reef.last_tag)

  proof reefs.given_tags_are_held(reef, tag)
  for place in places.all() {
    if reef.at(place) is :coral(colony) and colony.tag == tag { return of_place(reef, place) }
  }

  if reef.tub.first_where(fragment => fragment.tag == tag) is some(waiting) {
    return history(waiting, "in the tub")
  }

  lost = try reef.losses.first_where(loss => loss.colony.tag == tag)
  history(lost.colony, lost.place.map(place => "which died at {place}") else "never planted")
}

// Every living colony's algae, for choosing which to cut.
pub fn list(reef: Reef) -> Text {
  var rows: List<List<Text>> = [["At", "Tag", "Size", "G%", "T%", "R%", "Algae"]]
  for place in places.all() {
    :coral(colony) = reef.at(place) else continue
    mix = colony.tissue.mix
    var cells: List<Text> = ["{place}", "#{colony.tag}", "{colony.size}"]
    cells += percents(mix) + [mix_bar(mix), mix.condition().name]
    rows.push(cells)
  }

  if rows.size == 1 { return "No coral lives on the reef." }
  unicode.format_table(rows, List.filled(6, Align.right)).trim_end()
}
