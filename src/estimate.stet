// Weighs each group's average by its size on the map, so that a habitat's share of the result
// doesn't depend on how many volunteers liked it.
import ./group { GroupSize }

pub type Birds = Decimal(4)

// One species' estimate over the groups with a count that covers it, which have `map_squares`
// between them.
pub data Estimate { map_squares: Size = 0, total: Birds = 0 }

// Adds a group whose `squares` with such a count have this sum of half birds.
pub fn Estimate.add_group(edit self, size: GroupSize, squares: Size, half_birds: Int) {
  // A group that nobody counted doesn't pull the average toward zero.
  claim if squares == 0 { self == old self }

  // Any other adds its size times its average, to the nearest ten-thousandth of a bird.
  claim if squares > 0 {
    added = @total.units - (old @total).units
    exact = 10_000 * size * half_birds
    @map_squares == old @map_squares + size and (2 * squares * added - exact).abs() <= squares
  }

  if squares == 0 { return }
  @map_squares += size
  @total += Birds.from_ratio(size * half_birds, 2 * squares, :half_even)
    else panic("a group's birds fit, since its size and its counts are limited")
}

// Returns none, and not zero, if nothing has been counted.
pub fn Estimate.per_square(self) -> Birds? {
  claim (result is none) == (@map_squares == 0)
  claim if result is some(mean) {
    2 * (mean.units * @map_squares - @total.units).abs() <= @map_squares
  }

  if @map_squares == 0 { none } else { @total.div(@map_squares, :half_even) }
}
