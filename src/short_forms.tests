test "plurals and possessives share a name" {
  expect base_name("CPU" + each("", "s", "'s", "s'", "s's")) == "CPU"
  expect base_name("OS" + each("", "s", "es", "'", "'s", "es'")) == "OS"
  expect base_name("ResNet" + each("", "s", "'s")) == "ResNet"
}

test "a capital S is part of the name" { expect base_name("GPS") != base_name("GPs") }

test "words that are mostly capitals look like abbreviations" {
  expect looks_like_abbreviation(each("AI", "CPU", "mRNA", "SaaS", "IoT", "T2D", "ÖBB", "США"))
}

test "names, symbols and identifiers don't look like abbreviations" {
  expect not looks_like_abbreviation(
    each("", "I", "The", "3D", "S1", "McKay", "GitHub", "MAX_SIZE", "ACGTTGCAACGTTG")
  )
}

test "a name with two capitals can be defined" {
  expect can_be_defined(each("CPU", "ResNet", "SARS-CoV-2"))
  expect not can_be_defined(each("Left", "n", "2020"))
}

test "an ordinary word in a compound keeps its last letter" {
  name = each("Tris-HCl", "Ras-GTP", "cis-DDP")
  expect name_of(name) == name
}
