import ./samples { credit }

type Fate = absent | kept | renamed | recast | moved | added | removed

fn line_for(shown: Credit, start: edition.Frame = 0) -> Line {
  Line { credit: shown, place: :roll, start, frames: 120, row: 0, size: 1 }
}

test "corrections list just the credits that were added, removed, or changed in name or role" {
  var earlier = List<Line>(), later = List<Line>()
  var expected = Corrections { added: [], removed: [], changed: [] }
  for id in ["a", "b", "c"] {
    (was, fate) = (credit(id), each(Fate.all))
    now = match fate {
      :renamed => Credit { ..was, name: "Another" }
      :recast => Credit { ..was, role: "Another" }
      else => copy was
    }

    if fate is not :absent | :added { earlier.push(line_for(was)) }
    if fate is :kept | :renamed | :recast | :added { later.push(line_for(now)) }
    match fate {
      :moved => later.insert(0, line_for(now, start: 6))
      :renamed | :recast => expected.changed.push(Change { was, now })
      :added => expected.added.push(now)
      :removed => expected.removed.push(was)
      :absent | :kept => {}
    }
  }

  expect between(earlier, later) == expected
}
