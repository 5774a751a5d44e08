// How one species' weighted count differs between two seasons. The totals are exact fractions,
// because a percentage of rounded ones would be well out for a rare bird.
import big { Integer }
import ./estimate { Birds }
import ./group { GroupSize }

pub type Percent = Decimal(1)

// Over groups that have `map_squares` between them, the seasons' totals in half birds are
// `before / scale` and `after / scale`.
pub type Change {
  pub readonly map_squares: Size,
  pub readonly before: Integer,
  pub readonly after: Integer,
  pub readonly scale: Integer,
}
  claim @scale.value() > 0

pub fn Change.new() -> Change {
  zero = Integer.from_int(0)
  Change { map_squares: 0, before: zero, after: zero, scale: Integer.from_int(1) }
}

// Adds a group whose paired `squares` have these sums of half birds.
pub fn Change.add_group(edit self, size: GroupSize, squares: Int, before: Int, after: Int) {
  require squares > 0

  // Each total gains the group's size times its average.
  spec was = old self
  claim @map_squares == was.map_squares + size
  claim @before.value() * was.scale.value() * squares
    == @scale.value() * (was.before.value() * squares + size * before * was.scale.value())
  claim @after.value() * was.scale.value() * squares
    == @scale.value() * (was.after.value() * squares + size * after * was.scale.value())
  claim if was.is_flat() and before == after { @is_flat() }

  @map_squares += size
  if before == 0 and after == 0 { return }

  // The scale only grows for a number of squares that's new, which keeps it to a few hundred bytes.
  division = @scale.div_rem_floor(Integer.from_int(squares)) else panic("it isn't zero")
  var share = division.quotient
  if not division.remainder.is_zero() {
    share = @scale
    @before = @before.mul_int(squares)
    @after = @after.mul_int(squares)
    @scale = @scale.mul_int(squares)
  }

  @before = @before.add(share.mul_int(size * before))
  @after = @after.add(share.mul_int(size * after))
}

pub spec fn Change.is_flat(self) -> Bool { @before.value() == @after.value() }

// Birds per square, before and after. It's none, and not zero, if nothing is paired.
pub fn Change.per_square(self) -> (Birds, Birds)? {
  spec area = 2 * @scale.value() * @map_squares
  claim (result is none) == (@map_squares == 0)
  claim if result is some((before, after)) {
    is_nearest(before.units, 10_000 * @before.value(), area)
      and is_nearest(after.units, 10_000 * @after.value(), area)
      and (before == after or not @is_flat())
  }

  if @map_squares == 0 { return none }
  divisor = @scale.mul_int(2 * @map_squares)
  (
    Birds.units(nearest(@before.mul_int(10_000), divisor)),
    Birds.units(nearest(@after.mul_int(10_000), divisor)),
  )
}

pub fn Change.percent(self) -> Percent? {
  claim (result is none) == (@before.value() == 0)
  claim if result is some(percent) {
    is_nearest(percent.units, 1_000 * (@after.value() - @before.value()), @before.value())
      and (percent == 0 or not @is_flat())
  }

  if @before.is_zero() { return none }
  Percent.units(nearest(@after.sub(@before).mul_int(1_000), @before))
}

spec fn is_nearest(whole: Int, dividend: Int, divisor: Int) -> Bool {
  2 * (whole * divisor - dividend).abs() <= divisor.abs()
}

fn nearest(dividend: Integer, divisor: Integer) -> Int {
  claim is_nearest(result, dividend.value(), divisor.value())

  dividend.div_rounded(divisor, :half_even)?.to_int()
    else panic("a figure fits, since the map and the counts are limited")
}
