const subjects: [Subject] = [
  :tip, :reading(:willow), :reading(:mill), :reading(:tower), :reading(:crag),
]

expect Subject.tip.height_in(:oar, "My tip is at 35 oars.") == 35
expect Subject.tip.height_in(:oar, "My tip is at 1 oar.") == 1
expect Subject.reading(:mill).height_in(:heron, "I make the mill 9,999 herons.") == 9_999

test "a sentence is read back just for its own subject and unit" (
  height: UnitCount,
  unit_name: UnitName,
) {
  for said in subjects {
    text = said.sentence(unit_name, height)
    for subject in subjects {
      for unit in UnitName.all {
        expected: UnitCount? = if subject == said and unit == unit_name { height } else { none }

        expect subject.height_in(unit, text) == expected
      }
    }
  }
}

test "other talk gives no height" {
  text = each(
    "35",
    "My tip is at ",
    "My tip is at 35",
    "My tip is at 35 oars. Or it will be.",
    "Say My tip is at 35 oars.",
    "My tip is at 35.5 oars.",
    "My tip is at 3,5 oars.",
    "My tip is at +35 oars.",
    "My tip is at 0 oars.",
    "My tip is at -35 oars.",
    "My tip is at 10,000 oars.",
    "My tip is at 99999999999999999999999 oars.",
  )

  expect Subject.tip.height_in(:oar, text) is none
}
