const minute = Recording { rate: 10, length: 600 }

fn actions(text: Str) -> List<Action> {
  parse(text, minute).edits.map(each_edit => each_edit.action)
}

test "each kind of edit" {
  span = Span { start: 10, end: 25 }
  expect actions("cut 1 2.5") == [:cut(span)]
  expect actions("move 10f 25f to end") == [:move(span, 600)]
  expect actions("copy 0:01 0:02.5 to 0") == [:duplicate(span, 0)]
  expect actions("repeat\t1  2.5 3 times") == [:repeat(span, 3)]
  expect actions("insert ad.raw at 1:00") == [:insert(0, 600)]
}

test "a clip is named once, and its name may have spaces" {
  text = "insert back at ten.raw at 1\ninsert at at 2\ninsert  back at ten.raw  at  3"
  expect parse(text, minute).clip_names == ["back at ten.raw", "at"]
  expect actions(text) == [:insert(0, 10), :insert(1, 20), :insert(0, 30)]
}

test "comments and blank lines are skipped, but counted" {
  list = parse("\u{feff}# Episode 1\r\n\r\n  cut 0 end\r\n", minute)
  expect list.edits == [Edit { line: 3, action: :cut(Span { start: 0, end: 600 }) }]
}

test "a mistake is reported with its line" {
  (text, expected) = each(
    ("trim 1 2", Problem.unknown_edit),
    ("cut 1", Problem.bad_cut),
    ("cut 1 2 3", Problem.bad_cut),
    ("move 1 2 3", Problem.bad_move),
    ("copy 1 2 at 3", Problem.bad_copy),
    ("repeat 1 2 0 times", Problem.bad_repeat),
    ("repeat 1 2 two times", Problem.bad_repeat),
    ("insert at 3", Problem.bad_insert),
    ("cut 1 soon", Problem.bad_position),
    ("cut 1 601f", Problem.past_the_end),
    ("insert ad.raw at 61", Problem.past_the_end),
    ("cut 2 1", Problem.backward),
  )
  expect parse("cut 0 1\n{text}", minute) fails InvalidEdit { line: 2, problem: expected }
}

test "a damaged list is read or refused, and never panics" (position: u16, new_byte: u8) {
  var text = copy "cut 1 2.5\nmove 0:03 40f to end\nrepeat 1 2 3 times\ninsert a b at 9".bytes
  text[Int(position) % text.size] = new_byte
  _ = parse(text.utf8_lossy(), minute) catch _ {}
}
