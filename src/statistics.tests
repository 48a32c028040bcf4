// A statistic such as CI or SE needs two words to define it in parentheses or brackets.
import ./definitions { all_in }
import ./helpers { check }

test "an ordinary word doesn't define a statistic" {
  in_a_table = """
    Table 1. Model.

    | Term | Coefficient (95% CI) | Slope (SE) | Gait speed (SD) |
    |---|---|---|---|
    | Age | 1 (0 to 2) | 3 (1) | 2 (1) |

    CI, confidence interval; SE, standard error.
    """
  expect check(in_a_table)
    == ["3: Table 1: SD is used but never defined; the words before it don't spell it out"]

  in_prose = """
    We give the odds ratio (OR) for tuberculosis (TB).
    TB was tied to older age (OR, 1.1) and overweight (OR, 2.1).
    So was hypertension (HR, 1.5).
    The sensitivity (SE) was high, and SE rose.
    We used polyethylene (PE) bags. PE is cheap.
    She had a pulmonary embolism (PE).

    Abbreviations: SE, sensitivity.
    """
  expect check(in_prose) == [
    "3: main text: HR is used but never defined",
    `6: main text: PE is defined as "pulmonary embolism", which conflicts with "polyethylene" on line 5`,
  ]
}

test "one word is still a statistic's term in a key" {
  expect check("Figure 1. SE by age. SE, sensitivity.").is_empty()
}

// Returns whether the name's two letters begin two of the words, in order.
fn begin_two_words(name: Str, words: [Str]) -> Bool {
  initials = words.map(word => word.upper_ascii()[0])
  initials.find(name[0]) is some(first) and initials[first + 1..].has(name[1])
}

test "a statistic is defined only by two words that begin with its letters" {
  name = each("CI", "HR", "OR", "RR", "SD", "SE")
  enclosed = each("({name})", "(95% {name}s, 1.5)", "[{name}]")
  (first, second) = (name[..1], name[1..].lower_ascii())
  samples: List<Text> = ["{first}u", "{second}u", "{first}u{second}", "mu", "or", "in", "2"]
  var phrases: List<List<Text>> = [[]]
  for _ in 0..4 {
    phrases = phrases.flat_map(phrase => samples.map(word => phrase + [word]))
  }

  for phrase in phrases {
    found = all_in("{phrase.join(" ")} {enclosed}")
    for definition in found {
      expect begin_two_words(name, definition.trim_prefix("{name}=").words().list())
    }

    // A word after the two doesn't undo them, as in "standard deviation of speed (SD)".
    if phrase[1] == "{first}u" and phrase[2] == "{second}u" { expect found.size == 1 }
  }
}
