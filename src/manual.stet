// A manual as the checker sees it, with every reference between its parts resolved.
import unicode

// The signal words of a warning, from the weakest to the strongest.
pub table Level | strength: Int {
  notice        | 0
  caution       | 1
  warning       | 2
  danger        | 3
}

pub type Languages = List<Text> where it.size > 0

pub data Manual {
  languages: Languages,
  variants: List<Variant>,
  rules: List<Rule> = [],
  procedures: List<Procedure>,
}

pub data Variant { id: Text, features: List<Text> = [] }

// The variants that a part of the manual is for. `only` lists ids of variants, and features.
pub type Scope = everywhere | only(List<Text>)

// A house rule: what has to come before a step that exposes the hazard.
pub data Rule {
  hazard: Text,
  level: Level,
  precautions: List<Text> = [],
  scope: Scope = :everywhere,
}

// `text` is keyed by language.
pub data Warning { id: Text, hazard: Text, level: Level, text: Map<Text, Text> }

// A reusable step. Its warnings are printed above its instruction.
pub data Step {
  id: Text,
  warnings: List<Frozen<Warning>> = [],
  exposes: List<Text> = [],  // hazards
  removes: List<Text> = [],  // hazards
  takes: List<Text> = [],    // precautions
  undoes: List<Text> = [],   // precautions
}

pub data Procedure { id: Text, entries: List<Entry>, scope: Scope = :everywhere }

// One use of a step in a procedure. `exits` has every way on, including that to the next entry.
pub data Entry { step: Frozen<Step>, exits: List<Exit>, scope: Scope = :everywhere }

// `target` is the index of an entry. One past the last entry ends the procedure.
// `condition` is only for showing to people, and any exit may be taken at any time.
pub data Exit { target: Size, condition: Text? = none, scope: Scope = :everywhere }

pub fn Scope.includes(self, variant: Variant) -> Bool {
  // One match is enough, by the variant's id or by any of its features.
  claim if self is :only(names) {
    result == (names.has(variant.id) or any feature in variant.features { names.has(feature) })
  } else {
    result
  }

  match self {
    :everywhere => true
    :only(names) => names.any(name => name == variant.id or variant.features.has(name))
  }
}

// A text with no visible letter in it, such as "" or "???", is only a placeholder for a
// translation.
pub fn Warning.is_written_in(self, language: Str) -> Bool {
  claim result == any key, text in @text {
    key == language and any char in text.chars { is_visible_letter(char) }
  }

  @text.get(language) is some(text) and text.chars.any(char => is_visible_letter(char))
}

// A few letters print as nothing. Unicode marks the Hangul fillers as ignorable, but not the two
// blank hieroglyphs.
fn is_visible_letter(char: Char) -> Bool {
  unicode.is_letter(char)
    and not unicode.is_default_ignorable(char)
    and char is not '\u{13441}' | '\u{13442}'
}

pub fn Rule.applies(self, variant: Variant, hazard: Str) -> Bool {
  @hazard == hazard and @scope.includes(variant)
}
