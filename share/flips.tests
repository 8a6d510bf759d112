import ./tugs { written }

pub const one_of_each: Waterfall = [:steady, :stretches, :clips, :wild]
pub const half_wild: Waterfall = [:stretches, :clips, :wild, :wild]
pub const mostly_wild: Waterfall = [:wild, :wild, :clips, :wild]

test "a steady place never flips, a wild one always can, and the others go one way" {
  expect garblings(one_of_each, written("....")) == [written(".-.."), written("...-")]
  expect garblings(one_of_each, written("----")) == [written("--.-"), written("---.")]
  expect garblings(all_wild, written("..--")) == ["-.--", ".---", "...-", "..-."].map(written)
}
