// The instructions. Their numbers come from the rules, so that they can't fall out of date.
import ./algae { Kind }
import ./colonies { seaweed_toll }
import ./commands { usual_fragment_size, usual_pieces }
import ./games { dives_per_summer, goal_cover }
import ./places { shade_cooling }
import ./reefs { max_pieces, min_pieces }
import ./tenths
import ./weather { Sea, forecast_error, forecast_heat_error, last_summer }

fn kinds() -> Text {
  lines = Kind.all.map(kind => {
    food = "{kind.food}".pad_start(3)
    "  {kind.name.pad_end(4)}  feeds {food}, bears heat up to {tenths.text(kind.tolerance)}"
  })

  lines.join("\n")
}

pub fn welcome(seed: u64, sea: Sea) -> Text {
  seas = if sea is :hot { ", hot seas" } else { "" }
  cloths = sea.cloths.with_noun("shade cloth", "shade cloths")
  """
    BRINGING BACK THE REEF (seed {seed}{seas})

    You have one boat, {dives_per_summer} dives before each summer, and {last_summer} summers to get {goal_cover}% of
    the rock under living coral. Each coral lives on a mix of algae inside it, and
    the ones that grow it fastest are the first that heat drives out:
    {kinds()}

    Cut a fragment from a colony, plant it on bare rock, clear seaweed, and type
    next to let a summer pass. The boat has {cloths} to rig against the heat.
    Type help for all the commands.
    """
}

pub fn instructions() -> Text {
  peak_error = tenths.text(forecast_error)
  heat_error = tenths.text(forecast_heat_error)
  cooling = tenths.text(shade_cooling)
  surge = tenths.text(Sea.hot.surge)
  """
    cut C4 [SIZE]    Cut a fragment, of size {usual_fragment_size} unless you say, into the tub. 1 dive.
    split C4 [N]     Split a colony into {min_pieces} to {max_pieces} equal pieces, {usual_pieces} unless you say. One
                     stays, with any remainder. The rest go in the tub. 1 dive each.
    plant D2 ...     Plant the tub's oldest fragment on bare rock. Free.
    clear E5 ...     Clear seaweed down to bare rock. 1 dive for each patch.
    shade C4 ...     Rig a cloth over a patch and the eight around it. 1 dive each.
    unshade C4 ...   Take in the cloth centered there. Free, but no dive comes back.
    drop             Throw away the tub's oldest fragment.
    next             Let a year pass, to the end of the next summer.
    history C4       Show a colony's life. A tag, such as #3, finds dead ones too.
    list             Show the algae in every living colony.
    map              Show the map and the forecast again.
    quit             Leave, as q and exit do. The game isn't saved.
    Join commands with semicolons: cut C4; plant D2. Short forms are p, n, h, l, m.

    {kinds()}

    - A fragment starts with its parent's algae, and the parent shrinks by its size.
    - Heat is in degree-weeks. It builds up through a summer and fades afterward.
    - Summers are getting warmer. A heatwave is a summer well above what's usual for
      its year, so a late ordinary summer can be hotter than an early heatwave.
    - A forecast can be wrong, too high or too low, by up to {heat_error} degree-weeks
      ({peak_error} degrees at summer's peak). It always knows if a heatwave is coming.
    - The flat is bright and hot. The slope is cool, but corals grow slowly there.
    - Under a cloth, summer peaks {cooling} degrees cooler, but corals get half the light
      and grow slower. Overlapping adds nothing. Cloths come back after each summer.
    - The boat has {Sea.ordinary.cloths} cloth. Start the game with --hot for hot seas, where it has {Sea.hot.cloths}
      and each heatwave peaks {surge} degrees higher. The goal is the same.
    - A coral that loses its algae turns pale, and then white. A white one starves
      until the algae that are left fill it again, which can take into next year.
    - Heat left from one summer can turn a pale coral white before the next begins.
      A line under the map names the pale coral that will starve this way. Shade and
      depth can't prevent it, even in a fragment. Other pale coral is safe from
      starving until summer.
    - Survivors come back hardier and slower. In cool years, gold creeps back in.
    - Seaweed spreads over bare rock, and each patch of it takes {seaweed_toll} a year from the
      colonies that share an edge with it. Blank patches are sand: nothing grows.
    """
}
