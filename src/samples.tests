// A small reef and some weather that several modules' tests share.
import ./algae { Mix }
import ./places { Place, patch_count }
import ./reefs { Reef, Start }
import ./weather { Summer }

pub const golden = Mix { gold: 8800, tan: 300, rust: 100 }
pub const rusty = Mix { gold: 100, tan: 300, rust: 8400 }
pub const mild = Summer { number: 1, peak: 0, forecast: 0, is_called_heatwave: false }
pub const scorching = Summer { number: 1, peak: 24, forecast: 24, is_called_heatwave: true }

pub fn at(name: Str) -> Place { places.parse(name) else panic("no such place") }

// The first row has a gold colony, rock, seaweed, a rust colony and rock. The rest is sand.
pub fn small_reef() -> Reef {
  var starts: List<Start> = [:coral(40, golden), :rock, :seaweed, :coral(20, rusty), :rock]
  starts.grow_to(patch_count, :sand)
  Reef.new(starts)
}
