// Makes up pooled family trees, of any size and in constant memory.
//
// Most families are small, and a few are very large. Each person after a family's founder is linked
// to a parent, and some to a second relative, which closes a loop. Some links come twice, as if two
// members had sent them in. Entry numbers are shuffled, so they say nothing about who is related.
import random
import ./hashing { golden_multiplier }
import ./rows { Entry, Link }

// How far back in their family a person's relatives may be.
const generation = 40

// The entries are numbered from 1 to `entry_count`. The same seed gives the same links.
pub fn each_link<E>(entry_count: Size, seed: u64, visit: fn(Link) fails E) {
  var rng = random.new(seed), founder = 0
  numbering = Numbering { entry_count, key: rng.next() }
  while founder < entry_count {
    size = family_size(entry_count, entry_count - founder, edit rng)
    if size == 1 { visit(numbering.link(founder, founder)) }

    for person in founder + 1..founder + size {
      earliest = max(founder, person - generation)
      parent = rng.between(earliest, person - 1)
      visit(numbering.link(parent, person))
      if rng.chance(0.3) {
        visit(numbering.link(person, rng.between(earliest, person - 1)))
      }

      if rng.chance(0.1) { visit(numbering.link(person, parent)) }
    }

    founder += size
  }
}

// Each doubling of the size is half as likely, so families of every scale have about the same share
// of the entries. None has more than half.
fn family_size(entry_count: Size, left: Int, edit rng: random.Rng) -> Int {
  scale = 8 << min(rng.next().trailing_zeros(), 48)
  rng.between(1, min(min(scale, entry_count.ceil_div(2)), left))
}

// Gives each person a different entry number.
type Numbering { entry_count: Size, key: u64 }

fn Numbering.link(self, first: Int, second: Int) -> Link {
  Link { first: @entry(first), second: @entry(second) }
}

// Each step permutes the numbers that have this many bits. Repeating the steps until the number is
// back in range therefore permutes the range.
fn Numbering.entry(self, person: Int) -> Entry {
  bits = u64(@entry_count).bit_width()
  mask = (u64(1) << bits) - 1
  var number = u64(person)
  loop {
    for _ in 0..3 {
      number = ((number +% @key) *% golden_multiplier) & mask
      number ^= number >> (bits / 2 + 1)
    }

    if number < u64(@entry_count) { return number + 1 }
  }
}
