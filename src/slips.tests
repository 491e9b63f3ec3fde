// Misspells each name and key of a drawn manual in turn, to see that no slip switches a check off.
import ./books { languages, random_book }
import ./coverage
import ./source

type Role =
  | key
  | reference(List<Text>)  // with a declared name of each kind that may stand there
  | declaration
  | language
  | free_text

const one_of_each_kind: List<Text> = [
  "de", "mains", "small", "shock", "lockout", "sign-0", "task-0", "job-0", "danger", "end",
]

// `key` is the latest key before the string. A book declares its features and precautions before it
// uses those keys again.
table role_of_value(key: Str, is_first_use: Bool) -> Role {
  "id" or "label" or "hazards"         | _    => :declaration
  "features" or "precautions"          | true => :declaration
  "languages"                          | _    => :language
  "features"                           | _    => :reference(["mains"])
  "precautions" or "takes" or "undoes" | _    => :reference(["lockout"])
  "hazard" or "exposes" or "removes"   | _    => :reference(["shock"])
  "only"                               | _    => :reference(["mains", "small"])
  "warnings"                           | _    => :reference(["sign-0"])
  "step"                               | _    => :reference(["task-0"])
  "level"                              | _    => :reference(["danger"])
  "goto" or "then"                     | _    => :reference(["end"])
  _                                    | _    => :free_text
}

// The number of findings in each verdict, or none if the manual is refused.
fn outcome(json: Str) -> List<Int>? {
  manual = source.read_manual(json) catch _ { return none }
  coverage.check(manual).map(verdict => verdict.findings.size)
}

fn expect_slips_are_harmless(seed: u64) {
  json = random_book(seed).json()
  before = outcome(json) else panic("a drawn manual is valid")

  // The strings are the odd parts, since none has a quote in it.
  parts = json.split('"').list()
  var key = "", keys = List<Text>()
  for at in 1..parts.size by 2 {
    word = parts[at]
    is_key = parts[at + 1].starts_with(":")
    if is_key {
      key = word
      keys.push(key)
    }

    role: Role = if not is_key {
      role_of_value(key, keys.count(it => it == key) == 1)
    } else if languages.has(key) or key == "fr" {
      :language
    } else {
      :key
    }

    if role is :free_text { continue }
    var slips: List<Text> = ["{word}x", "{word} ", word.upper_ascii(), word[1..]]
    if role is :reference(allowed) {
      slips.append(one_of_each_kind.filter(it => not allowed.has(it)))
    }

    (head, tail) = (parts[..at].join(`"`), parts[at + 1..].join(`"`))
    for slip in slips {
      after = outcome("{head}\"{slip}\"{tail}") else continue

      // A name that nothing refers to may be spelled in any way. A slip in a language loses
      // translations, so it can only make more procedures fail.
      expect role is :declaration | :language
      if role is :declaration { expect after == before }
      expect after.size == before.size
      for index, count in before { expect count == 0 or after[index] > 0 }
    }
  }
}

test "no slip in a drawn manual switches a check off" {
  set_time_limit(120s)
  expect_slips_are_harmless(u64(each(0..30)))
}
