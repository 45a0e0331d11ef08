// The ways to fill a batch.
import ./tally { StyleIndex, max_slots }

// How many of a batch's posts each style gets. With two styles, the third stays at zero.
pub data Split { posts: [u8; 3] = [0; 3] }

pub fn Split.size(self) -> Int { Int(@posts[0]) + @posts[1] + @posts[2] }

pub fn Split.with_post(self, style: StyleIndex) -> Split {
  require @posts[style] < max_slots
  claim never panics
  claim result.posts[..] == @posts.with_item_at(style, @posts[style] + 1)

  var larger = self
  larger.posts[style] += 1
  larger
}

pub spec fn Split.without_post(self, style: StyleIndex) -> Split {
  var smaller = self
  if @posts[style] > 0 { smaller.posts[style] -= 1 }
  smaller
}

pub spec fn Split.first_style(self) -> StyleIndex {
  if @posts[0] > 0 { 0 } else if @posts[1] > 0 { 1 } else { 2 }
}

// Whether this is a way to share a batch of this size among this many styles.
pub spec fn Split.fills(self, size: Int, style_count: Int) -> Bool {
  @size() == size and (style_count >= 3 or @posts[2] == 0)
}

pub spec fn Split.includes(self, other: Split) -> Bool {
  @posts[0] >= other.posts[0] and @posts[1] >= other.posts[1] and @posts[2] >= other.posts[2]
}
