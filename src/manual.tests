test "a name in `only` matches a whole id or feature, in its own case" {
  variant = Variant { id: "P200", features: ["mains", "hydraulic"] }
  expect Scope.only(["P100", each("P200", "mains", "hydraulic")]).includes(variant)
  expect not Scope.only([each("P20", "P2000", "p200", "hydra", "Mains", "")]).includes(variant)
}

test "a warning is only written in the very language that its text is under" {
  text = Map<Text, Text>.of_pairs([("de-CH", "Achtung!")])
  warning = Warning { id: "w", hazard: "shock", level: :danger, text }
  expect warning.is_written_in("de-CH")
  expect not warning.is_written_in(each("de", "de-ch", "de-CH ", "en", ""))
}
