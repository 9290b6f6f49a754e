fn record(character: Str, fooled: Size, chances: Size) -> Imitation {
  Imitation { artist_id: "ann", character, fooled, chances }
}

test "the best character has the highest share, and not the most colleagues fooled" {
  expect best_characters([record("Pip", 3, 12), record("Moss", 2, 4)], "ann") == ["Moss"]
  expect best_characters([record("Pip", 1, 3), record("Moss", 2, 6)], "ann") == ["Moss", "Pip"]
  expect best_characters([record("Pip", 0, 0), record("Moss", 1, 9)], "ann") == ["Moss"]
  expect best_characters([record("Pip", 0, 3)], "ann").is_empty()
  expect best_characters([record("Pip", 1, 3)], "bo").is_empty()
}

test "a record with no chances ranks below any that fooled someone" {
  records = [record("A", 0, 0), record("B", 1, 4), record("C", 2, 8), record("D", 1, 2)]
  expect ranked(records).map(it => copy it.character) == ["D", "C", "B", "A"]
}

expect [record("", 0, 0), record("", 1, 3), record("", 2, 3)].map(it => it.percent()) == [0, 33, 67]
