const sample = """
  \{
    "languages": ["de", "en"],
    "features": ["mains"],
    "variants": [\{"id": "small"}, \{"id": "big", "features": ["mains"]}],
    "hazards": ["shock"],
    "precautions": ["lockout"],
    "rules": [\{"hazard": "shock", "level": "danger", "precautions": ["lockout"], "only": ["mains"]}],
    "warnings": [\{"id": "w1", "hazard": "shock", "level": "caution", "text": \{"de": "Strom!"}}],
    "steps": [
      \{"id": "open", "warnings": ["w1"], "exposes": ["shock"], "takes": ["lockout"]},
      \{"id": "close", "removes": ["shock"], "undoes": ["lockout"]}
    ],
    "procedures": [\{"id": "fuse", "only": ["big", "small"], "steps": [
      \{"step": "open", "label": "top", "branches": [\{"if": "ok", "goto": "end", "only": ["small"]}]},
      \{"step": "close", "only": ["big"], "then": "top"}
    ]}]
  }
  """

fn problems_with(original: Str, replacement: Str) -> List<Text> {
  expect sample.contains(original)
  _ = read_manual(sample.replace(original, replacement)) catch e { return e.problems }
  []
}

test "every part of a manual is read" {
  text = Map<Text, Text>.of_pairs([("de", "Strom!")])
  warning = Frozen.of(Warning { id: "w1", hazard: "shock", level: :caution, text })
  open = Step { id: "open", warnings: [warning], exposes: ["shock"], takes: ["lockout"] }
  close = Step { id: "close", removes: ["shock"], undoes: ["lockout"] }
  branch = Exit { target: 2, condition: "ok", scope: :only(["small"]) }
  entries: List<Entry> = [
    Entry { step: Frozen.of(open), exits: [Exit { target: 1 }, branch] },
    Entry { step: Frozen.of(close), exits: [Exit { target: 0 }], scope: :only(["big"]) },
  ]

  rule = Rule { hazard: "shock", level: :danger, precautions: ["lockout"], scope: :only(["mains"]) }
  expect read_manual(sample) == Manual {
    languages: ["de", "en"],
    variants: [Variant { id: "small" }, Variant { id: "big", features: ["mains"] }],
    rules: [rule],
    procedures: [Procedure { id: "fuse", entries, scope: :only(["big", "small"]) }],
  }
}

test "a slip in any one name or key is refused" {
  // These are free text, or names that nothing refers to. A slip in a language makes every warning
  // untranslated, which the checker reports.
  harmless = ["de", "en", "Strom!", "ok", "fuse"]
  parts = sample.split('"').list()
  for at in 1..parts.size by 2 {
    if harmless.has(parts[at]) { continue }
    slipped = "{parts[..=at].join(`"`)}x\"{parts[at + 1..].join(`"`)}"
    expect read_manual(slipped) fails Invalid { .. }
  }
}

test "all the unknown names are reported, each with its place" {
  expect problems_with(`"hazards": ["shock"]`, `"hazards": []`) == [
    `rule 1: there's no hazard "shock"`,
    `warning "w1": there's no hazard "shock"`,
    `step "open": there's no hazard "shock"`,
    `step "close": there's no hazard "shock"`,
  ]
  expect problems_with(`"then": "top"`, `"then": "tip"`)
    == [`procedure "fuse", step 2: there's no label "tip"`]
}

test "a name can't have two meanings" {
  expect problems_with(`["de", "en"]`, `["de", "de"]`) == [`language "de" is declared twice`]
  expect problems_with(`"close"`, `"open"`) == [`step "open" is declared twice`]
  expect problems_with(`"mains"`, `"big"`) == [`variant "big" has the name of a feature`]
  expect problems_with(`"then"`, `"label"`)
    == [`procedure "fuse", step 2: the label "top" is already taken`]
  expect problems_with(`"top"`, `"end"`)
    == [`procedure "fuse", step 1: the label "end" is already taken`]
  expect problems_with(`"de": "Strom!"`, `"de": "Strom!", "de": ""`).size == 1
}

test "an empty list can't make a check pass" {
  expect problems_with(`["de", "en"]`, "[]") == [`line 2: "languages": can't be empty`]
  expect problems_with(`"only": ["mains"]`, `"only": []`)
    == [`line 7: "rules[0].only": can't be empty`]
  expect problems_with(`"procedures": [`, `"procedures": [{"id": "none", "steps": []}, `)
    == [`procedure "none" has no steps`]

  lists =
    `"variants": [], "hazards": [], "rules": [], "warnings": [], "steps": [], "procedures": []`
  expect read_manual("\{\"languages\": [\"de\"], {lists}}") fails Invalid {
    problems: ["the manual has no variants", "the manual has no procedures"],
  }
}

test "a mistake in the JSON's form is told with its whole path, and with its line once" {
  expect problems_with(`"Strom!"`, "null") == [`line 8: "warnings[0].text.de": is null`]
  expect problems_with(`"exposes"`, `"expose"`)
    == [`line 10: "steps[0].expose": expose isn't allowed here. Did you mean exposes?`]
  expect problems_with(`"if"`, `"wenn"`) == [
    `line 14: "procedures[0].steps[0].branches[0].wenn": the name at column 52 isn't allowed here`,
  ]
}
