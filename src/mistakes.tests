// What the command says of a tally that it refuses.
import server/scenarios
import ./tool { expect_refusal, heath }

test "a duplicate gives both lines, and no figures" with scenarios {
  expect_refusal(
    heath + "1 ground: thymus praecox\n",
    `line 14: duplicate: "thymus praecox" in layer "ground" at point 1 was already noted on line 5`,
  )
}

test "a list with Chinese commas isn't counted as one species" with scenarios {
  expect_refusal(
    "layers: 地面\ntransect A: 1 point\n1 地面: 芒，白茅，芒\n",
    `line 3: a name can't have any kind of comma, colon, semicolon or "#" in it: put a plain "," between names`,
  )
}

test "a point that's skipped with a remark isn't counted as surveyed" with scenarios {
  input = """
    layers: ground, shrub
    transect Marsh: 4 points
    1 ground: Carex nigra
    2 ground: Carex nigra
    3 empty
    4 ground: skipped (flooded)
    """
  expect_refusal(
    input,
    `line 6: "empty", "skipped" and "none" can't be names: leave out a layer where nothing grew, or mark the whole point, as in "3 empty"`,
  )
}

test "a point that's left out, recorded twice or off the end is refused" with scenarios {
  expect_refusal(
    "layers: ground\ntransect A: 4 points\n1 ground: Poa\n3 empty\n",
    `line 2: this transect has no entry for point 2 and 1 other: give each point its species, "empty" or "skipped"`,
  )
  expect_refusal(
    "layers: ground\ntransect A: 1 point\n1 skipped\n1 ground: Poa, Carex\n",
    "line 4: point 1 was already recorded as skipped on line 3",
  )
  expect_refusal(
    "layers: ground\ntransect A: 2 points\n1 empty\n2 empty\n3 empty\n",
    "line 5: there's no point 3: this transect's points run from 1 to 2",
  )
}

test "a label is refused in the report's spelling, however it was typed" with scenarios {
  expect_refusal(
    "layers: ground, ( Any Layer )\ntransect A: 1 point\n1 empty\n",
    `line 1: "(any layer)" can't be a name, since the site summary uses it`,
  )
}

test "a line that isn't UTF-8 is a mistake, even as the last comment" with scenarios {
  expect_refusal(concat([heath, "# N", [u8(0xe9)]]), "line 14: the line isn't UTF-8 text")
}
