import ./blocks
import ./helpers { check }

// A definition is shown with "=" after its name.
fn names_in(text: Str, elsewhere: [Text] = []) -> Text {
  [passage] = prose_of(sections.split(blocks.read(text).blocks).sections[0], Glossary(), Authors {})
    else panic("one paragraph")
  here = defined_names(passage)
  vocabulary = Vocabulary { defined_here: Set.of(here), defined_anywhere: Set.of(here + elsewhere) }
  find(passage, vocabulary)
    .map(mention => mention.name + if mention.is_definition() { "=" } else { "" })
    .join(" ")
}

test "definitions and uses come in reading order, by their base names" {
  expect names_in("A GPU and central processing units (CPUs). The CPU's fan (GPUs).")
    == "GPU CPU= CPU GPU"
}

test "an abbreviation inside a term is a use" {
  expect names_in("quantitative PCR (qPCR)") == "PCR qPCR="
}

test "an abbreviation is found inside a compound" {
  expect names_in("CPU-based non-GPU CPU/GPU CPU–GPU") == "CPU GPU CPU GPU CPU GPU"
  expect names_in("interleukin (IL), IL-6 and IL-10s") == "IL= IL IL"
}

test "an undefined compound is one name" {
  expect names_in("RT-PCR of SARS-CoV-2's IL-6, in panels A-C") == "RT-PCR SARS-CoV-2 IL-6"
}

test "the longest defined name wins" {
  expect names_in(
    "mass spectrometry (MS) and liquid chromatography mass spectrometry (LC-MS): LC-MS/MS"
  ) == "MS= LC-MS= LC-MS MS"
}

test "a name that doesn't look like an abbreviation counts once it's defined somewhere" {
  expect names_in("ResNets do I/O") == ""
  expect names_in("ResNets do I/O", elsewhere: ["ResNet", "I/O"]) == "ResNet I/O"
}

test "another section's definition doesn't hide a use of this section's" {
  expect names_in("polymerase chain reaction (PCR) and RT-PCR", elsewhere: ["RT-PCR"])
    == "PCR= RT PCR"
}

test "common words in capitals need no definition" {
  expect names_in("In the USA, phase III and XXIV, DNA's 16GB at 2 GHz OR 5 PM") == ""
  expect names_in("DNA-PK, MCI and XIIV") == "PK MCI XIIV"
}

test "a common word is checked once it's defined" {
  expect names_in("OR, the odds ratio (OR), IV", elsewhere: ["IV"]) == "OR OR= IV"
}

test "a heading in capitals only uses what's defined" {
  source = """
    # DATA AND METHODS
    Machine learning (ML)
    # ML RESULTS
    # The GPU
    """
  expect check(source) == ["4: main text: GPU is used but never defined"]
}

test "an undefined name keeps its decimal point, and doesn't take in the next sentence" {
  expect check("PM2.5 and CD4.CPU")
    == ["PM2.5", "CD4", "CPU"].map(name => "1: main text: {name} is used but never defined")
}
