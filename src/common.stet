// The words in capitals that need no definition in any paper. If an author defines one anyway, as
// in "odds ratio (OR)", it's checked like any other abbreviation.

const listed = """
  AD AM BC BCE CE GMT PM UTC
  EU UK UN US USA EUR GBP USD
  BA BSc MA MD MSc PhD
  CO CO2 H2O DNA RNA
  GB GHz GiB GPa GW KB KiB MB MeV GeV MHz MiB MJ MPa MW TB THz
  DOI ID ISBN LaTeX OK ORCID PDF TV URL
  AND NOT OR
  """

const names: Set<Text> = Set.of(listed.words().map(word => "{word}"))

// A number may be attached, as in "16GB".
pub fn has(name: Str) -> Bool {
  names.has(name.trim_start_chars(ascii_set("0123456789"))) or is_roman_numeral(name)
}

// Only those below 40 count, since "MCI" and "DC" are far more often abbreviations.
fn is_roman_numeral(name: Str) -> Bool {
  units = name.trim_prefix("X").trim_prefix("X").trim_prefix("X")
  units is "" | "I" | "II" | "III" | "IV" | "V" | "VI" | "VII" | "VIII" | "IX"
}
