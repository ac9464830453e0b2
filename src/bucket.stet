// A florist's stems of one kind of flower.
import ./market { Days, Stems }

pub type Bucket {
  // How long each stem has left, with the first to wilt at the front.
  pub readonly stems: List<Days> = [],
  pub readonly bought: Int = 0,
  pub readonly sold: Int = 0,
  pub readonly wilted: Int = 0,
}
  // Every stem bought is held, sold or wilted.
  claim @bought == @stems.size + @sold + @wilted
  claim @sold >= 0 and @wilted >= 0
  claim @stems.is_sorted()

pub fn Bucket.new() -> Bucket { Bucket {} }

pub fn Bucket.add(edit self, count: Stems, days: Days) {
  claim @bought == old @bought + count and @sold == old @sold and @wilted == old @wilted
  claim is_permutation(@stems, old @stems + List.filled(count, days))

  @stems.grow_by(count, days)
  @stems.sort()
  @bought += count
}

// Uses the stems that would wilt first.
pub fn Bucket.sell(edit self, count: Size) {
  proved require count <= @stems.size

  claim @sold == old @sold + count and @bought == old @bought and @wilted == old @wilted
  claim @stems == (old @stems)[count..]

  // No stem is used while one that would wilt sooner is left behind.
  claim every used in (old @stems)[..count], kept in @stems { used <= kept }

  @stems.remove_range(0, count)
  @sold += count
}

pub fn Bucket.wilting_tonight(self) -> Size { @stems.count(days => days == 1) }

pub spec fn a_night_older(stems: [Days]) -> [Int] {
  stems.filter(days => days > 1).map(days => days - 1)
}

pub fn Bucket.pass_night(edit self) {
  // Only the stems on their last day wilt, and the rest are one day older.
  claim @wilted == old @wilted + (old @stems).count(days => days == 1)
  claim @stems == a_night_older(old @stems)
  claim @bought == old @bought and @sold == old @sold

  @wilted += @wilting_tonight()
  @stems = @stems.filter(days => days > 1).map(days => Days(days - 1))
}
