// What the command says of a tally that it refuses.
import server/scenarios
import ./tool { expect_refusal }

test "a point that's left out, recorded twice or off the end is refused" with scenarios {
  expect_refusal(
    "layers: ground\ntransect A: 4 points\n1 ground: Poa\n3 empty\n",
    `line 2: this transect has no entry for point 2 and 1 other: give each point its species, "empty" or "skipped"`,
  )
  expect_refusal(
    "layers: ground\ntransect A: 1 point\n1 skipped\n1 ground: Poa, Carex\n",
    "line 4: point 1 was already recorded as skipped on line 3",
  )
  expect_refusal(
    "layers: ground\ntransect A: 2 points\n1 empty\n2 empty\n3 empty\n",
    "line 5: there's no point 3: this transect's points run from 1 to 2",
  )
}

test "a label is refused in the report's spelling, however it was typed" with scenarios {
  expect_refusal(
    "layers: ground, ( Any Layer )\ntransect A: 1 point\n1 empty\n",
    `line 1: "(any layer)" can't be a name, since the site summary uses it`,
  )
}
