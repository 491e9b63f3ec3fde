test "a name in `only` matches a whole id or feature, in its own case" {
  variant = Variant { id: "P200", features: ["mains", "hydraulic"] }
  expect Scope.only(["P100", each("P200", "mains", "hydraulic")]).includes(variant)
  expect not Scope.only([each("P20", "P2000", "p200", "hydra", "Mains", "")]).includes(variant)
}

test "a warning is only written in the very language that its text is under" {
  text = Map<Text, Text>.of_pairs([("de-CH", "Achtung!")])
  warning = Warning { id: "w", hazard: "shock", level: :danger, text }
  expect warning.is_written_in("de-CH")
  expect not warning.is_written_in(each("de", "de-ch", "de-CH ", "en", ""))
}

test "no character that a reader can't see counts as a translation" {
  var invisible = 0
  for code in 0..=0x10ffff {
    char = Char.of(u32(code)) else continue
    text = "{char}"
    if not (text.is_blank() or char.is_unsafe_to_print() or unicode.is_default_ignorable(char)) {
      continue
    }

    invisible += 1
    warning = Warning {
      id: "w",
      hazard: "shock",
      level: :danger,
      text: Map.of_pairs([("en", text)]),
    }

    expect not warning.is_written_in("en")
  }

  expect invisible > 100
}

// No property marks these, so the test above can't find them. Only their names say what they are.
test "a letter that Unicode names as a blank or a filler doesn't count as a translation" {
  blank = each("\u{115f}", "\u{1160}", "\u{3164}", "\u{ffa0}", "\u{13441}", "\u{13442}")
  warning = Warning {
    id: "w",
    hazard: "shock",
    level: :danger,
    text: Map.of_pairs([("en", blank)]),
  }

  expect not warning.is_written_in("en")
}
