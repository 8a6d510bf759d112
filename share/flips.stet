// What a waterfall can do to a pattern.
import ./tugs { flipped_at, Pattern, Place, Tug }

// How a waterfall treats one of a pattern's places.
pub type Treatment = steady | stretches | clips | wild

pub type Waterfall = [Treatment; 4]

// The waterfall of a descent that isn't part of an expedition.
pub const all_wild: Waterfall = [:wild, :wild, :wild, :wild]

pub table Treatment.can_flip(self, sent: Tug) -> Bool {
  :wild      | _      => true
  :stretches | :short => true
  :clips     | :long  => true
  _          | _      => false
}

// The patterns that one flip can turn `sent` into, in the order of their places.
pub fn garblings(waterfall: Waterfall, sent: Pattern) -> List<Pattern> {
  places: [Place] = [0, 1, 2, 3]
  places
    .filter(place => waterfall[place].can_flip(sent[place]))
    .map(place => flipped_at(sent, place))
}

pub fn can_arrive_as(waterfall: Waterfall, sent: Pattern, heard: Pattern) -> Bool {
  heard == sent or garblings(waterfall, sent).has(heard)
}
