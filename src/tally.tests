test "the tallies are those that one more post can lead to, once each" {
  style_count = each(2, 3)
  var reached = Set.of([Tally {}])
  for posts in 0..=6 {
    tallies = all_tallies(style_count, posts)
    expect Set.of(tallies) == reached
    expect tallies.size == reached.size

    reached = Set()
    for tally in tallies {
      for style in 0..style_count {
        reached.extend([tally.after_success(style), tally.after_failure(style)])
      }
    }
  }
}
