import ./helpers { check, findings_in }
import ./known as known_terms
import ./samples { Ending }

test "plurals and possessives share a name" {
  expect base_name("CPU" + each("", "s", "'s", "s'", "s's")) == "CPU"
  expect base_name("OS" + each("", "s", "es", "'", "'s", "es'")) == "OS"
  expect base_name("ResNet" + each("", "s", "'s")) == "ResNet"
}

test "a capital S is part of the name" { expect base_name("GPS") != base_name("GPs") }

test "words that are mostly capitals look like abbreviations" {
  expect looks_like_abbreviation(each("AI", "CPU", "mRNA", "SaaS", "IoT", "T2D", "ÖBB", "США"))
}

test "names, symbols and identifiers don't look like abbreviations" {
  expect not looks_like_abbreviation(
    each("", "I", "The", "3D", "S1", "McKay", "GitHub", "MAX_SIZE", "ACGTTGCAACGTTG")
  )
}

test "a name with two capitals can be defined" {
  expect can_be_defined(each("CPU", "ResNet", "SARS-CoV-2"))
  expect not can_be_defined(each("Left", "n", "2020"))
}

test "an ordinary word in a compound keeps its last letter" {
  name = each("Tris-HCl", "Ras-GTP", "cis-DDP")
  expect name_of(name) == name
}

test "a short form with a dash or a decimal point can be defined" {
  expect check("By liquid chromatography–mass spectrometry (LC–MS).\nLC–MS works.").is_empty()
  expect check("Fine particulate matter (PM2.5) rose.\nPM2.5 fell.").is_empty()
}

test "a range of panels isn't a short form" {
  dash = each("-", "–")
  expect check("Figure 1. Control animals (A{dash}C) and drug-fed flies (D{dash}F).").is_empty()
}

test "each part of a compound may be a plural" {
  expect check("Adverse events/serious adverse events (AEs/SAEs).\nEach AE/SAE.").is_empty()
}

// Word processors and Pandoc write these where a typist would put a hyphen.
const dashes: List<Text> = ["-", "\u{2010}", "\u{2011}", "–", "--", "&ndash;", "−", "-\u{ad}"]

test "a compound is the same abbreviation, whichever dashes it's written with" {
  (term, name) = each(
    ("liquid chromatography-mass spectrometry", "LC-MS"),
    ("fine particulate matter", "PM2.5"),
    ("generative pre-trained transformer 3.5", "GPT-3.5"),
    ("area under the curve", "AUC0-24"),
  )
  dash = dashes[each(0..dashes.size)]
  definition = "So {term} ({name}).".replace("-", dash)
  use = name.replace("-", dashes[each(0..dashes.size)])
  expect findings_in("{definition} So {term} ({name}), {use}.").is_empty()
  expect findings_in("{use}.\n{definition}").map(finding => (finding.name, finding.problem))
    == [("{name}", :early([], 2)), ("{name}", :unused)]
  expect findings_in("{use}. {definition}", known_terms.in_list(use.replace("&ndash;", "–")))
    .is_empty()
}

test "a compound is the same abbreviation, whichever of its parts have endings" (
  defined: [Ending; 3],
  used: [Ending; 3],
) {
  joint = each("-", "–", "/")
  names = ["AE", "mAb", "T2D"]
  definition = List.filled_by(3, at => names[at] + defined[at].text.trim_suffix("'")).join(joint)
  use = List.filled_by(3, at => names[at] + used[at].text.trim_suffix("'")).join(joint)
  expect findings_in("Adverse event, monoclonal antibody, type 2 diabetes ({definition}), {use}.")
    .is_empty()
  expect findings_in(use, known_terms.in_list(definition)).is_empty()
}
