// Cuts the slots into batches, whose posts are all chosen before any of their results is seen.
import ./tally { Slots }

// The sizes as they were entered, which needn't add up to the slots.
pub type Sizes = List<Slots> where it.size > 0

// The sizes as the value of an option, so that they're parsed as the command line is read.
pub data GivenSizes { sizes: Sizes }

pub GivenSizes is Shown {
  fn text(self) -> Text { @sizes.map(size => "{size}").join(",") }
}

pub GivenSizes is FromText {
  fn read(text: Str) -> GivenSizes? { GivenSizes { sizes: try parse_sizes(text) } }
}

// Reads sizes such as "3,5".
fn parse_sizes(text: Str) -> Sizes? {
  var sizes = List<Slots>()
  for part in text.split(',') { sizes.push(try Slots.of(try part.parse_digits(10))) }
  Sizes.of(sizes)
}

pub fn cut_into_batches(slots: Slots, sizes: Sizes) -> List<Slots> {
  claim result.size > 0 and result.sum() == slots

  // The sizes are used in order, the last one repeats, and the final batch shrinks to fit.
  claim every at, batch in result {
    size = sizes[min(at, sizes.size - 1)]
    batch == size or (at == result.size - 1 and batch < size)
  }

  var batches = List<Slots>(), left: Int = slots
  while left > 0 {
    invariant left >= 0 and batches.sum() + left == slots
    invariant every at, batch in batches {
      size = sizes[min(at, sizes.size - 1)]
      batch == size or (left == 0 and at == batches.size - 1 and batch < size)
    }

    batch = min(sizes[min(batches.size, sizes.size - 1)], left)
    batches.push(batch)
    left -= batch
  }

  batches
}
