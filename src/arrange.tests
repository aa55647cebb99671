import ./model { Sketch }

// Returns the labels of the frames that the edits give.
fn arranged(text: Str, length: Size) -> List<Int> {
  list = edit_list.parse(text, edit_list.Recording { rate: 1, length })
  clips = list.clip_names.map(name => model.clip_labels(name))
  clip_lengths: List<Size> = clips.map(clip => clip.size)
  var labels = List<Int>()
  for piece in arrange(list.edits, length, clip_lengths, 3).pieces {
    for frame in piece.from / 3..(piece.from + piece.size) / 3 {
      labels.push(if piece.source is :clip(clip) { clips[clip][frame] } else { frame })
    }
  }

  labels
}

test "each kind of edit" {
  expect arranged("", 6) == [0, 1, 2, 3, 4, 5]
  expect arranged("cut 1 3", 6) == [0, 3, 4, 5]
  expect arranged("move 1 3 to 5", 6) == [0, 3, 4, 1, 2, 5]
  expect arranged("copy 4 6 to 0", 6) == [4, 5, 0, 1, 2, 3, 4, 5]
  expect arranged("repeat 1 3 3 times", 4) == [0, 1, 2, 1, 2, 1, 2, 3]
  expect arranged("insert short at end", 2) == [0, 1, 100]
  expect arranged("insert short at 0", 0) == [100]
  expect arranged("cut 0 end", 6).is_empty()
}

test "what's cut is heard nowhere" {
  expect arranged("cut 1 3\ncut 2 4", 6) == [0, 4, 5]
  expect arranged("move 0 3 to end\ncut 1 2", 4) == [3, 0, 2]
  expect arranged("cut 1 2\nrepeat 0 3 2 times", 4) == [0, 2, 0, 2, 3]
  expect arranged("cut 1 5\ninsert short at 3", 6) == [0, 100, 5]
}

test "a move takes along what's added inside it, and leaves what's at its edges" {
  expect arranged("move 0 2 to end\ninsert short at 1", 4) == [2, 3, 0, 100, 1]
  expect arranged("move 0 2 to end\ninsert short at {each(0, 2)}", 4) == [100, 2, 3, 0, 1]
  expect arranged("move 0 2 to end\nrepeat 0 2 2 times", 4) == [2, 3, 0, 1, 0, 1]
}

test "in one gap, a repeat comes first, and the rest keep the list's order" {
  expect arranged("insert short at 2\nmove 3 4 to 2\nrepeat 1 2 2 times", 4) == [0, 1, 1, 100, 3, 2]
}

test "moves that contradict each other are refused" {
  expect arranged("move 0 3 to end\nmove 2 4 to 0", 6) fails Conflict.overlap(2, 1)
  expect arranged("move 0 3 to end\nmove 4 5 to 1", 6) fails Conflict.lands_inside(2, 1)
  expect arranged("move 0 3 to 1", 6) fails Conflict.lands_inside(1, 1)
}

test "a wild count takes no time" {
  expect arranged("repeat 0 2 72057594037927936 times", 6) fails TooLong {}
  expect arranged("cut 0 2\nrepeat 0 2 72057594037927936 times", 3) == [2]
}

test "any edits give what the model does" (sketches: List<Sketch>) {
  if model.has_conflict(sketches) {
    expect arranged(model.edit_list_text(sketches), model.length) fails Conflict(_)
  }

  allowed = model.without_conflicts(sketches)
  expect arranged(model.edit_list_text(allowed), model.length) == model.render(allowed)
}
