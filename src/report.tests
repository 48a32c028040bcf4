import ./helpers { check }

test "the spec's example raises no complaint" {
  expect check("Central processing units (CPUs) get hot.\nThe CPU's fan helps.").is_empty()
  expect check("").is_empty()
}

test "every line that uses an abbreviation too early is given" {
  expect check("ML, ML\nML\nML ML\nmachine learning (ML)\nML")
    == ["1: main text: ML is used before its definition on line 4 (also on lines 2, 3)"]
  expect check("\nGPUs\nGPU's") == ["2: main text: GPU is used but never defined (also on line 3)"]
}

test "a conflict gives both terms and both lines" {
  expect check("Machine learning (ML)\nML by maximum\nlikelihood (ML)") == [
    `3: main text: ML is defined as "maximum likelihood", which conflicts with "Machine learning" on line 1`,
  ]
}

test "findings come in the order of their lines" {
  expect check("ML\nAI\nmachine learning (ML)") == [
    "1: main text: ML is used before its definition on line 3",
    "2: main text: AI is used but never defined",
    "3: main text: ML is defined but never used again",
  ]
}

test "a would-be definition whose letters don't match is explained" {
  expect check("An electrocardiogram (EKG).")
    == ["1: main text: EKG is used but never defined; the words before it don't spell it out"]
}
