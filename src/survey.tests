fn read_lines(lines: [Str]) -> Survey {
  var reader = Reader.new()
  for line in lines { reader.add_line(line) }
  reader.finish()
}

fn complaints(lines: [Str]) -> List<Text> {
  _ = read_lines(lines) catch :mistakes(found) { return found.map(mistake => mistake.message()) }
  []
}

const layers = "layers: ground, shrub"
const heading = "transect A: 2 points"

test "a species may recur in another layer, point or transect, and keeps its first spelling" {
  survey = read_lines([
    layers,
    heading,
    "2 ground: Ivy",
    "1 GROUND: ivy",
    "2 shrub: IVY",
    "transect B: 1 point",
    "1 ground: ivy",
  ])
  expect survey.species == Map.of_pairs([("ivy", "Ivy")])
  expect survey.sections.map(section => section.name) == ["A", "B"]
}

test "every duplicate is named with both of its lines" {
  expect complaints([
    layers,
    heading,
    "1 ground: Poa annua",
    "",
    "# later",
    "2 shrub: Ivy, ivy",
    "01 Ground: Moss, poa  ANNUA",
  ])
    == [
      `line 6: duplicate: "ivy" in layer "shrub" at point 2 was already noted earlier on line 6`,
      `line 7: duplicate: "poa ANNUA" in layer "Ground" at point 1 was already noted on line 3`,
    ]
}

test "a hybrid is one species, with or without a space after its sign" {
  expect complaints([
    layers,
    heading,
    "1 shrub: Salix × rubens",
    "1 shrub: Salix ×rubens",
    "2 empty",
  ])
    == [
      `line 4: duplicate: "Salix ×rubens" in layer "shrub" at point 1 was already noted on line 3`,
    ]
}

test "a duplicate is found though a character in it only looks like the first entry's" {
  first = "1 ground: Capsella bursa-pastoris"
  again = each("Capsella\u{2800}bursa-pastoris", "Capsella bursa\u{2011}pastoris")
  expect complaints([layers, heading, first, "1 ground: {again}", "2 empty"]) == [
    `line 4: duplicate: "` + again + `" in layer "ground" at point 1 was already noted on line 3`,
  ]
}

test "a Turkish name is one species, with or without its capital" {
  (small, capital) = each(("ısırgan", "Isırgan"), ("iğde", "İğde"))
  expect complaints([layers, heading, "1 shrub: {small}", "1 shrub: {capital}", "2 empty"]) == [
    "line 4: duplicate: \"{capital}\" in layer \"shrub\" at point 1 was already noted on line 3",
  ]
}

test "a point has one status, and lies on its transect" {
  expect complaints([
    layers,
    heading,
    "1 empty",
    "1 skipped",
    "1 ground: a, b",
    "2 shrub: a",
    "2 empty",
    "3 ground: a, b",
    "0 empty",
  ])
    == [
      "line 4: point 1 was already recorded as empty on line 3",
      "line 5: point 1 was already recorded as empty on line 3",
      "line 7: point 2 was already recorded as vegetated on line 6",
      "line 8: there's no point 3: this transect's points run from 1 to 2",
      "line 9: there's no point 0: this transect's points run from 1 to 2",
    ]
}

test "points that were left out are refused, however many there are" {
  advice = `give each point its species, "empty" or "skipped"`
  expect complaints([layers, heading, "1 empty", "transect B: 9223372036854775807 points"]) == [
    "line 2: this transect has no entry for point 2: {advice}",
    "line 4: this transect has no entry for point 1 and 9,223,372,036,854,775,806 others: {advice}",
  ]
}

test "layers and transects are declared once, before they're used" {
  expect complaints([heading, "1 ground: a"])
    == [`line 1: declare the layers first, as in "layers: ground, shrub, canopy"`]
  expect complaints([layers, "1 empty", "2 empty"])
    == [`line 2: start a transect before its points, as in "transect North: 50 points"`]
  expect complaints([layers, heading, layers])
    == ["line 3: the layers were already declared on line 1"]
  expect complaints(["layers: ground, Ground", heading, "1 canopy: a", "transect a: 1 point"]) == [
    `line 1: the layer "Ground" is declared twice`,
    `line 3: "canopy" isn't one of the declared layers`,
    `line 4: transect "a" was already started on line 2`,
  ]
  expect read_lines([each("", layers)]) fails :no_transects
}

test "a misspelled heading doesn't make duplicates of the next transect's entries" {
  expect complaints([layers, heading, "1 ground: a", "transcet B: 2 points", "1 ground: a", "2.5"])
    == [
      `line 4: expected "layers:", "species:", "transect" or a point's number`,
      "line 6: a point's number is a whole number, from 1 to the transect's last",
    ]
}

test "a species is listed only once, on one line or two" {
  expect complaints([
    layers,
    "species: Poa annua, Festuca ovina",
    "species: poa annua",
    "species: Ivy, POA ANNUA, ivy",
    "transect A: 1 point",
    "1 ground: Poa annua",
    "1 empty",
  ])
    == [
      `line 3: "poa annua" was already listed on line 2`,
      `line 4: "POA ANNUA" was already listed on line 2`,
      `line 4: "ivy" was already listed on line 4`,
      "line 7: point 1 was already recorded as vegetated on line 6",
    ]
}

test "the species are listed after the layers, and before the first transect" {
  expect complaints(["species: Poa annua", layers, heading])
    == [`line 1: declare the layers first, as in "layers: ground, shrub, canopy"`]
  expect complaints([
    "layers: ground",
    "species: Poa annua",
    "transect A: 1 point",
    "1 ground: Poa annua",
    "species: Festuca ovina",
    "transect B: 1 point",
    "1 ground: Festuca ovina",
  ]) == ["line 5: list the species before the first transect"]
}

test "one run shows every entry that's off the list" {
  expect complaints([
    "layers: ground",
    "species: Festuca ovina",
    "transect A: 1 point",
    "1 ground: Festuca ovna",
    "transect B: 2 points",
    "1 ground: Festuca ovina",
    "2 ground: Festuca ovina, litter",
  ])
    == [
      `line 4: "Festuca ovna" isn't one of the listed species`,
      `line 7: "litter" isn't one of the listed species`,
    ]
}

test "a duplicate is named with both of its lines, whether it's on the list or not" {
  expect complaints([
    "layers: ground",
    "species: Festuca ovina, Poa annua",
    heading,
    "1 ground: n/a",
    "2 ground: Poa annua",
    "2 ground: poa annua",
    "1 ground: N/A",
  ])
    == [
      `line 4: "n/a" isn't one of the listed species`,
      `line 6: duplicate: "poa annua" in layer "ground" at point 2 was already noted on line 5`,
      `line 7: "N/A" isn't one of the listed species`,
      `line 7: duplicate: "N/A" in layer "ground" at point 1 was already noted on line 4`,
    ]
}

test "a line that's refused for its layer or its point gets no message about the list" {
  expect complaints([
    layers,
    "species: Ivy",
    heading,
    "1 canopy: Oak",
    "3 ground: Oak",
    "2 empty",
    "2 ground: Oak",
  ])
    == [
      `line 4: "canopy" isn't one of the declared layers`,
      "line 5: there's no point 3: this transect's points run from 1 to 2",
      "line 7: point 2 was already recorded as empty on line 6",
    ]
}

test "a code and its species' name are one species, so two of them at a point are a duplicate" {
  (first, again) =
    (each("CAVU", "ling", "Calluna vulgaris"), each("cavu", "Ling", "Calluna vulgaris"))
  expect complaints([
    layers,
    "species CAVU, ling: Calluna vulgaris",
    heading,
    "1 ground: {first}",
    "1 shrub: {again}",
    "1 ground: {again}",
    "2 ground: {first}, {again}",
  ])
    == [
      "line 6: duplicate: \"{again}\" in layer \"ground\" at point 1 was already noted on line 4",
      "line 7: duplicate: \"{again}\" in layer \"ground\" at point 2 was already noted earlier on line 7",
    ]
}

test "nothing is listed twice, as a code or as a name, on one line or two" {
  expect complaints([
    layers,
    "species: Ivy",
    "species POAN: Poa annua",
    "species ivy: Hedera helix",
    "species PA: poa annua",
    "species X: poan",
    "species A1, a 1: Zea mays",
    "species oak: OAK",
  ])
    == [
      `line 4: "ivy" was already listed on line 2`,
      `line 5: "poa annua" was already listed on line 3`,
      `line 6: "poan" was already listed on line 3`,
      `line 7: "a 1" was already listed on line 7`,
      `line 8: "OAK" was already listed on line 8`,
    ]
}

test "a repeated code keeps its first meaning, and the rest of its line is listed" {
  expect complaints([
    layers,
    "species CAVU: Calluna vulgaris",
    "species CAVU, sedge: Carex vulpina",
    heading,
    "1 ground: CAVU, Carex vulpina",
    "2 ground: CAVU, sedge, Calluna vulgaris",
  ])
    == [
      `line 3: "CAVU" was already listed on line 2`,
      `line 6: duplicate: "Calluna vulgaris" in layer "ground" at point 2 was already noted earlier on line 6`,
    ]
}

test "codes are given after the layers, and before the first transect" {
  coded = "species POAN: Poa annua"
  expect complaints([coded, layers, heading])
    == [`line 1: declare the layers first, as in "layers: ground, shrub, canopy"`]
  expect complaints([layers, heading, "1 ground: POAN", coded, "1 ground: POAN"])
    == ["line 4: list the species before the first transect"]
}
