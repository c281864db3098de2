import json

test "the editor's message about the range is the one that a refused limit gets" {
  expect json.decode<TimeLimit>(`{"count": 0}`) fails e and "{e}".ends_with(out_of_range)
}
