fn term_in(text: Str, name: Str) -> Text? {
  words = text.words().list()
  words[(try find_start(words.map(word => Word { text: word }), name))..].join(" ")
}

const definitions: List<(Text, Text)> = [
  ("central processing unit", "CPU"),
  ("Food and Drug Administration", "FDA"),
  ("Internet of Things", "IoT"),
  ("software as a service", "SaaS"),
  ("deoxyribonucleic acid", "DNA"),
  ("electroencephalography", "EEG"),
  ("concordance correlation coefficient", "CCC"),
  ("extensible markup language", "XML"),
  ("Coordinated Universal Time", "UTC"),
  ("area under the receiver operating characteristic curve", "AUC"),
  ("Centers for Disease Control and Prevention", "CDC"),
  ("coronavirus disease 2019", "COVID-19"),
  ("type 2 diabetes", "T2D"),
  ("tumor necrosis factor α", "TNF-α"),
  ("messenger RNA", "mRNA"),
  ("Österreichische Bundesbahnen", "ÖBB"),
]

test "a term is found whatever comes before it" {
  (term, name) = definitions[each(0..definitions.size)]
  expect term_in(each("", "We use the ", "an early ", "one open ", "in a common ") + term, name)
    == term
}

test "words that don't spell the short form aren't its term" {
  expect term_in("", "CPU") is none
  expect term_in("we bought an accelerator", "GPU") is none
  expect term_in("more hardware that runs very fast indeed", "MH") is none
}

test "case, hyphens, spaces, plurals and possessives don't change a term" {
  (a, b) = each(
    ("central processing unit", "Central Processing Units"),
    ("region of interest", "regions of\ninterest"),
    ("genome-wide association study", "genomewide association studies"),
    ("Alzheimer's disease", "Alzheimer disease"),
    ("research & development", "research and development"),
    ("principal component analysis", "principal components analyses"),
    ("core needle biopsy", "core needle biopsies"),
    ("body mass index", "body mass indices"),
    ("quantitative trait locus", "quantitative trait loci"),
    ("lactic acid bacterium", "lactic acid bacteria"),
    ("Gaussian process", "Gaussian processes"),
    ("human papillomavirus", "human papilloma viruses"),
  )
  expect Term(a).agrees_with(Term(b)) and Term(b).agrees_with(Term(a))
}

test "different words make a different term" {
  (a, b) = each(
    ("machine learning", "maximum likelihood"),
    ("central processing unit", "central processor unit"),
    ("response rate", "response ratio"),
    ("performance state", "performance status"),
    ("type 1 diabetes", "type 2 diabetes"),
  )
  expect not Term(a).agrees_with(Term(b))
}
