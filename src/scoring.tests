fn vote(voter_id: Str, artist_id: Str) -> Vote { Vote { voter_id, artist_id, lead_id: "lea" } }

test "a right vote scores for its voter, and a wrong one for the artist who fooled them" {
  votes = [vote("ann", "lea"), vote("bo", "ann"), vote("cy", "ann"), vote("di", "bo")]
  scores = tally(["ann", "bo", "cy"], votes)
  expect scores.get("ann") == Score { spotted: 1, fooled: 2 }
  expect scores.get("bo") == Score { fooled: 1 } and scores.get("cy") == Score {}
  expect scores.size == 3
}

expect tally([], []).is_empty()
expect [5, 3, 3, 0].map(points => place_of(points, [3, 0, 5, 3])) == [1, 2, 2, 4]
