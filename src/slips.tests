import ./playing { summary }

test "a press is a slip only if it's shorter than the limit" {
  expect summary("C4:0-39 D4:600-640") == "right 62 24-36, slip(brief) 60"
  expect summary("C4:0-39", slip_ms: 0) == "right 60 0-12"
}

test "a slip has no effect on the rhythm or the hands" {
  expect summary("C4:0-590 C2:150-170 D4:600-1190")
    == "right 60 0-24, right 62 24-48, slip(brief) 36"
}

test "a press is soft only if it has a velocity below the limit, however long it lasts" {
  expect summary("C4:0-590@20 D4:600-60000@19 E4:1200-1790", soft: 20)
    == "right 60 0-24, right 64 48-72, slip(soft(19)) 62"
  expect summary("C4:0-590@1") == "right 60 0-24"
}

test "a press that's both soft and brief is dropped once, as brief" {
  expect summary("C4:0-39@5 D4:600-640@5", soft: 20) == "slip(brief) 60, slip(soft(5)) 62"
}

test "a soft key that's still down isn't a slip" {
  expect summary("C5:0-{each(0, 590)}...@5", soft: 20) == "right 72 0-96"
}

test "a soft press is no part of a bounced key, even if its hand is stated" {
  expect summary("C5/left:0-45@10 C5:50-590@80", soft: 20) == "right 72 0-24, slip(soft(10)) 72"
  expect summary("C5:0-45@80 C5/left:50-2390@10", soft: 20) == "right 72 0-12, slip(soft(10)) 72"
}
