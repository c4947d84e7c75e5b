// Hands out the numbers of slots. Number 0 is taken from the start.

// Numbers are handed out in groups of this many, which is a word of any set of them.
const group_size = 64

pub type Vacancies {
  // For each group, a bit for each number that's free.
  groups: List<u64> = [~u64(1)],
  taken_count: Size = 0,
}

pub spec fn Vacancies.is_taken(self, number: Int) -> Bool {
  0 <= number < @groups.size * group_size
    and not has_bit(@groups[number / group_size], number % group_size)
}

pub fn Vacancies.new() -> Vacancies {
  claim result.is_taken(0)

  Vacancies {}
}

// Takes a free number that's about as far through them all as `rank` is through `0..rank_count`.
pub inline fn Vacancies.take_near(edit self, rank: Size, rank_count: Size) -> Size {
  claim not (old self).is_taken(result)
  claim every number: Int {
    @is_taken(number) == (number == result or (old self).is_taken(number))
  }

  @taken_count += 1
  if @taken_count > @groups.size * (group_size * 7 / 8) { @groups.push(u64.max_value()) }

  var group = rank * @groups.size / rank_count
  for _ in 0..@groups.size {
    if @groups[group] != 0 { break }
    group = if group + 1 < @groups.size { group + 1 } else { 0 }
  }

  number = group * group_size + @groups[group].trailing_zeros()
  @groups[group] &= @groups[group] - 1
  number
}

pub inline fn Vacancies.give_back(edit self, number: Size) {
  claim every other: Int {
    @is_taken(other) == (other != number and (old self).is_taken(other))
  }

  @groups[number / group_size] |= u64(1) << (number % group_size)
  @taken_count -= 1
}
