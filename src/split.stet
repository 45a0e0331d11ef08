// The ways to fill a batch.
import ./tally { StyleIndex, max_slots }

// How many of a batch's posts each style gets. With two styles, the third stays at zero.
pub data Split { posts: [u8; 3] = [0; 3] }

pub fn Split.size(self) -> Int { Int(@posts[0]) + @posts[1] + @posts[2] }

pub fn Split.with_post(self, style: StyleIndex) -> Split {
  require @posts[style] < max_slots
  claim never panics
  claim result.posts[..] == @posts.with_item_at(style, @posts[style] + 1)

  var larger = self
  larger.posts[style] += 1
  larger
}
