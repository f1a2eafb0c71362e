// The divers' work: cutting, splitting, planting, clearing and dropping.
part of reefs

pub const min_pieces = 2
pub const max_pieces = 6

// How many pieces a split makes, counting the one that stays on the rock.
pub type Pieces = Int where min_pieces <= it <= max_pieces

pub type Refusal =
  | no_coral(Place)
  | too_small(Place, size: CoralSize)
  | too_small_to_split(Place, size: CoralSize, pieces: Pieces)
  | occupied(Place)
  | overgrown(Place)
  | sandy(Place)
  | no_seaweed(Place)
  | empty_tub

// The tub has gained `count` fragments of this size, behind those that it had. Each has its
// parent's algae and the next tag, and the parent has lost just what they hold. The histories show
// each as an ordinary cut.
pub spec fn was_cut(
  before: Reef,
  after: Reef,
  place: Place,
  size: Int,
  summer: Int,
  count: Int,
) -> Bool {
  before.at(place) is :coral(parent)
    and after.at(place) is :coral(rest)
    and rest.tag == parent.tag
    and rest.size == parent.size - count * size
    and rest.tissue == parent.tissue
    and parent.history.is_prefix_of(rest.history)
    and rest.history.size == parent.history.size + count
    and before.tub.is_prefix_of(after.tub)
    and after.tub.size == before.tub.size + count
    and after.last_tag == before.last_tag + count
    and same_elsewhere(before, after, place)
    and every index in 0..count {
      fragment = after.tub[before.tub.size + index]
      entry = rest.history[parent.history.size + index]
      fragment.size == size
        and fragment.tissue == parent.tissue
        and fragment.tag == before.last_tag + index + 1
        and fragment.history
          == [Entry { summer, event: :cut_from(parent.tag, fragment.size, parent.tissue.mix) }]
        and entry.summer == summer
        and entry.event is :gave(tag, given, left)
        and tag == fragment.tag
        and given == size
        and left == parent.size - (index + 1) * size
    }
}

// Cuts a fragment off the colony at a place, and puts it in the tub.
pub fn Reef.cut(edit self, place: Place, size: CoralSize, summer: Int) {
  claim succeeds == ((old self).at(place) is :coral(parent) and size < parent.size)
  claim if succeeds {
    was_cut(old self, self, place, size, summer, count: 1)
  } else {
    self == old self
  }

  claim @total_coral() == (old self).total_coral()

  if edit @patches[place.index()] is :coral(parent) {
    if size >= parent.size { fail Refusal.too_small(place, parent.size) }
    @last_tag += 1
    @tub.push(parent.cut(size, @last_tag, summer))
  } else {
    fail Refusal.no_coral(place)
  }
}

pub spec fn was_split(
  before: Reef,
  after: Reef,
  place: Place,
  pieces: Pieces,
  summer: Int,
) -> Bool {
  before.at(place) is :coral(parent)
    and was_cut(before, after, place, parent.size / pieces, summer, count: pieces - 1)
}

// Splits the colony at a place into equal pieces, and puts all but one in the tub. The one that
// stays keeps any remainder, so that no coral is lost.
pub fn Reef.split(edit self, place: Place, pieces: Pieces, summer: Int) {
  claim succeeds == ((old self).at(place) is :coral(parent) and pieces <= parent.size)
  claim if succeeds { was_split(old self, self, place, pieces, summer) } else { self == old self }
  claim @total_coral() == (old self).total_coral()

  size = @at(place).coral_size()
  if size == 0 { fail Refusal.no_coral(place) }
  if size < pieces { fail Refusal.too_small_to_split(place, size, pieces) }

  fragment_size = size / pieces
  for done in 0..pieces - 1 {
    invariant was_cut(old self, self, place, fragment_size, summer, count: done)

    @cut(place, fragment_size, summer)
  }
}

// The tub's oldest fragment has moved to this place, with its size, its algae and its history.
pub spec fn was_planted(before: Reef, after: Reef, place: Place, summer: Int) -> Bool {
  before.tub.first() is some(fragment)
    and after.at(place) is :coral(planted)
    and planted.records(fragment, summer, :planted(place))
    and planted.size == fragment.size
    and planted.tissue == fragment.tissue
    and after.tub == before.tub[1..]
    and same_elsewhere(before, after, place)
}

// Plants the fragment that has been in the tub longest.
pub fn Reef.plant(edit self, place: Place, summer: Int) {
  claim succeeds == ((old self).at(place) is :rock and not (old @tub).is_empty())
  claim if succeeds { was_planted(old self, self, place, summer) } else { self == old self }
  claim @total_coral() == (old self).total_coral()

  if @tub.is_empty() { fail Refusal.empty_tub }
  match @at(place) {
    :sand => fail Refusal.sandy(place)
    :seaweed => fail Refusal.overgrown(place)
    :coral(_) => fail Refusal.occupied(place)
    :rock => {}
  }

  var fragment = @tub.remove(0)
  fragment.record(summer, :planted(place))
  @patches[place.index()] = :coral(fragment)
}

pub spec fn was_cleared(before: Reef, after: Reef, place: Place) -> Bool {
  after.at(place) is :rock and same_elsewhere(before, after, place) and after.tub == before.tub
}

pub fn Reef.clear(edit self, place: Place) {
  claim succeeds == ((old self).at(place) is :seaweed)
  claim if succeeds { was_cleared(old self, self, place) } else { self == old self }
  claim @total_coral() == (old self).total_coral()

  if @at(place) is not :seaweed { fail Refusal.no_seaweed(place) }
  @patches[place.index()] = :rock
}

pub spec fn was_dropped(before: Reef, after: Reef, summer: Int) -> Bool {
  before.tub.first() is some(fragment)
    and after.losses.last() is some(loss)
    and loss.colony.records(fragment, summer, :dropped)
    and loss.place is none
    and after.tub == before.tub[1..]
    and after.patches == before.patches
}

// Gives up the fragment that has been in the tub longest.
pub fn Reef.drop_fragment(edit self, summer: Int) {
  claim succeeds == not (old @tub).is_empty()
  claim if succeeds { was_dropped(old self, self, summer) } else { self == old self }

  if @tub.is_empty() { fail Refusal.empty_tub }
  var colony = @tub.remove(0)
  colony.record(summer, :dropped)
  @losses.push(Loss { colony, place: none })
}
