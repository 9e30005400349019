import ./units { CowId }

test "a page has the oldest events that are both unseen and still kept" {
  var journal = Journal(5)
  count = each(0..9)
  for time in 1..=count { journal.add(time, :released(CowId(1), :too_soon)) }

  for seen in 0..=count {
    unseen = List.filled_by(count, i => i + 1).last_items(5).filter(id => id > seen)
    expect journal.after(seen, 3).map(entry => entry.id) == unseen.first_items(3)
    expect journal.after(seen, 3).all(entry => entry.time == entry.id)
  }
}
