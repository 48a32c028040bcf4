import ./helpers { check }

fn term_in(text: Str, name: Str) -> Text? {
  words = text.words().list()
  words[(try find_start(words.map(word => PhraseWord { text: word }), name))..].join(" ")
}

const definitions: List<(Text, Text)> = [
  ("central processing unit", "CPU"),
  ("Food and Drug Administration", "FDA"),
  ("Internet of Things", "IoT"),
  ("software as a service", "SaaS"),
  ("deoxyribonucleic acid", "DNA"),
  ("electroencephalography", "EEG"),
  ("concordance correlation coefficient", "CCC"),
  ("extensible markup language", "XML"),
  ("Coordinated Universal Time", "UTC"),
  ("area under the receiver operating characteristic curve", "AUC"),
  ("Centers for Disease Control and Prevention", "CDC"),
  ("coronavirus disease 2019", "COVID-19"),
  ("type 2 diabetes", "T2D"),
  ("tumor necrosis factor α", "TNF-α"),
  ("messenger RNA", "mRNA"),
  ("Österreichische Bundesbahnen", "ÖBB"),
]

test "a term is found whatever comes before it" {
  (term, name) = definitions[each(0..definitions.size)]
  expect term_in(each("", "We use the ", "an early ", "one open ", "in a common ") + term, name)
    == term
}

test "words that don't spell the short form aren't its term" {
  expect term_in("", "CPU") is none
  expect term_in("we bought an accelerator", "GPU") is none
  expect term_in("more hardware that runs very fast indeed", "MH") is none
}

test "case, hyphens, spaces, plurals and possessives don't change a term" {
  (a, b) = each(
    ("central processing unit", "Central Processing Units"),
    ("region of interest", "regions of\ninterest"),
    ("genome-wide association study", "genomewide association studies"),
    ("Alzheimer's disease", "Alzheimer disease"),
    ("research & development", "research and development"),
    ("principal component analysis", "principal components analyses"),
    ("core needle biopsy", "core needle biopsies"),
    ("body mass index", "body mass indices"),
    ("quantitative trait locus", "quantitative trait loci"),
    ("lactic acid bacterium", "lactic acid bacteria"),
    ("Gaussian process", "Gaussian processes"),
    ("human papillomavirus", "human papilloma viruses"),
  )
  expect Term(a).agrees_with(Term(b)) and Term(b).agrees_with(Term(a))
}

test "different words make a different term" {
  (a, b) = each(
    ("machine learning", "maximum likelihood"),
    ("central processing unit", "central processor unit"),
    ("response rate", "response ratio"),
    ("performance state", "performance status"),
    ("type 1 diabetes", "type 2 diabetes"),
    ("type I diabetes", "type II diabetes"),
    ("policy index", "police index"),
    ("flight plan", "flight plane"),
    ("host cell protein", "hot cell protein"),
  )
  expect not Term(a).agrees_with(Term(b))
}

// Each has its own way of making a plural, or could be mistaken for another.
const nouns: List<(Text, Text)> = [
  ("unit", "units"),
  ("area", "areas"),
  ("case", "cases"),
  ("dose", "doses"),
  ("rate", "rates"),
  ("rat", "rats"),
  ("policy", "policies"),
  ("police", "polices"),
  ("assay", "assays"),
  ("calorie", "calories"),
  ("process", "processes"),
  ("virus", "viruses"),
  ("cause", "causes"),
  ("iris", "irises"),
  ("bias", "biases"),
  ("gas", "gases"),
  ("ligase", "ligases"),
  ("lens", "lenses"),
  ("box", "boxes"),
  ("batch", "batches"),
  ("cache", "caches"),
  ("mesh", "meshes"),
  ("echo", "echoes"),
  ("shoe", "shoes"),
  ("estimate", "estimates"),
  ("energy", "energies"),
  ("device", "devices"),
  ("index", "indices"),
  ("cortex", "cortices"),
  ("matrix", "matrices"),
  ("analysis", "analyses"),
  ("diagnosis", "diagnoses"),
  ("hypothesis", "hypotheses"),
  ("cheese", "cheeses"),
  ("metastasis", "metastases"),
  ("crisis", "crises"),
  ("axis", "axes"),
  ("testis", "testes"),
  ("medium", "media"),
  ("serum", "sera"),
  ("spectrum", "spectra"),
  ("datum", "data"),
  ("vertebra", "vertebrae"),
  ("stimulus", "stimuli"),
  ("locus", "loci"),
  ("nucleus", "nuclei"),
  ("criterion", "criteria"),
  ("woman", "women"),
  ("child", "children"),
]

test "terms of two nouns agree in every spelling, and never with those of other nouns" {
  var term_by_key = Map<Text, Text>()
  for (first, firsts) in nouns {
    for (second, seconds) in nouns {
      term = Term("{first} {second}")
      starts = [first + " ", first + "-", first + "'s ", firsts + " ", firsts + "' ", first]
      spellings = starts.flat_map(start => [start + second, start + seconds])
      expect spellings.filter(spelling => not Term(spelling).agrees_with(term)) == []
      expect term_by_key.get_or_insert(key(term.text), term.text) == term.text
    }
  }
}

test "a prefix that ends in s may be joined, and a last word that looks singular may be a plural" {
  (a, b) = each(
    ("cross-validation", "crossvalidation"),
    ("trans-membrane domain", "transmembrane domain"),
    ("bis-phenol A", "bisphenol A"),
    ("neonatal ICU", "neonatal ICUs"),
    ("specific phobia", "specific phobias"),
  )
  expect Term(a).agrees_with(Term(b))
}

test "spellings of one term raise no complaint, in any order" {
  spellings = ["case study method", "casestudy method", "cases study method"]
  expect check([0; 3].map(_ => spellings[each(0..3)] + " (CSM), CSM.").join("\n")).is_empty()
}

test "words that differ in their last letters conflict" {
  expect check("A policy index (PI), PI.\nA police index (PI).") == [
    `2: main text: PI is defined as "police index", which conflicts with "policy index" on line 1`,
  ]
}
