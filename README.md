# abbrev

abbrev checks the abbreviations in a Markdown manuscript, so that you can mend them before you
submit it. It reports those that are used before they're defined, defined in conflicting ways, or
defined and never used again. It reads the abstract and each caption on their own, as a journal's
readers do, so each needs its own definitions.

This page begins with [checking a manuscript](#checking-a-manuscript), [what to do about each
finding](#what-to-do-about-each-finding) and [the basics](#the-basics). Then come [the rules in
detail](#the-rules-in-detail), [the limits](#limits), and [what's proved and what's only
tested](#whats-proved-and-whats-only-tested). If you're going to change the program, read
[AGENTS.md](AGENTS.md) and [NOTES.md](NOTES.md) too.

## Checking a manuscript
With the Stet toolchain installed, run these two commands in this folder. The first builds the
program, and the second checks [the example](example/paper.md).

    stet build
    tmp/main example/paper.md

The check prints a line for each finding, which gives the file, the line, the section and the fault:

    example/paper.md:6: abstract: CNN is defined but never used again
    example/paper.md:10: main text: MRI is used before its definition on line 11
    example/paper.md:17: Figure 1: CPU is used but only defined in another section
    example/paper.md:19: main text: ML is defined as "maximum likelihood", which conflicts with "machine learning" on line 13

With no file, or with `-`, it reads standard input. It exits with 0 if it finds nothing, 1 if it
finds something, 2 for a wrong option or a file that it can't read as UTF-8, and 3 if output was
lost.

## What to do about each finding
| If an abbreviation is | Do this |
|---|---|
| used but never defined | Spell it out where it's first used, as in `machine learning (ML)`. If your readers all know it, or it's a gene's name or a chemical formula, [list it as known](#terms-that-everyone-knows). |
| used but only defined in another section | Define it in this section too, or write the term in full. A caption can also define it in [a key](#a-captions-key). |
| either of those, and "the words before it don't spell it out" | If you meant this as the definition, put the whole term directly before the parentheses. If the term lacks the letters, as `electrocardiogram (EKG)` does, add it to your [list of abbreviations](#the-list-of-abbreviations). |
| used before its definition | Move the definition to the first use, or write the term in full until then. |
| defined as one term, which conflicts with another | If you mean one thing, keep the first definition and drop or reword the other. If you mean two, give one of them another short form. |
| defined but never used again | Remove the short form and keep the term, or use the short form later in that section. |
| in the key but never used | Remove the entry from the table's key, or check that the table spells it the same way. |

Two warnings go to standard error. They change neither the findings nor the exit code.

- **"No abstract found"** means that the manuscript has a heading, but nothing was recognized as its
  abstract. Put the heading `## Abstract` above it, or it's checked as main text.
- **"This is never closed"** gives the line of a `<pre>`, or of a code fence, comment or formula
  that opens a line. Close it, since what follows it may not be checked.

If a finding seems wrong, look for its subject under [Limits](#limits).

## The basics
**An abbreviation** has 2 to 12 letters, of which at least two, and at least half, are capitals, as
in CPU, mRNA and SARS-CoV-2. Other words with two capitals, such as ResNet, count once they're
defined. Plurals and possessives are the same abbreviation, so CPUs, CPU's and CPU-based are all
uses of CPU, and AEs/SAEs is AE/SAE.

**A definition** is a spelled-out term and then its short form in parentheses, as in `central
processing unit (CPU)`. The term has to contain the short form's letters, so `the chip (CPU)` is
only a use. A definition doesn't count as a use.

**A section** is the abstract, one caption or the main text. The abstract is usually under a heading
"Abstract", and a caption usually begins with a label such as `Figure 1.` or `Table 2.` The main
text is everything else: headings, paragraphs, lists, quotes, footnotes, link text and tables that
have no caption.

**Some text isn't checked.** That's code (inline, fenced, indented or in HTML), links' addresses and
titles, `$formulas$`, comments, citations, keywords, the front matter apart from its abstract, and
what's under "References", "Abbreviations" or "Keywords". Most bare URLs, DOIs, e-mail addresses and
file names are skipped too, but [a few are checked](#code-addresses-and-other-markup).

### Terms that everyone knows
A term that you list as known isn't reported. You can list it in any of three ways:

- Give it on the command line, as in `tmp/main --known CPU,MRI example/paper.md`.
- Put it in a file, and pass that as `--known-file LIST`. Commas, spaces or lines separate the
  terms.
- Put a comment anywhere in the manuscript, as in `<!-- known-abbreviations: CPU, MRI -->`.

Write it as the manuscript does, or bare, since `CD4+` and `CD4` are the same term. In all three, a
`#` starts a comment that runs to the end of its line.

A few words, such as DNA, USA, PhD, GHz and Roman numerals, need no definition unless you define
them somewhere. They're in [src/common.stet](src/common.stet).

## The rules in detail

### Definitions
- **Square brackets** do as well as parentheses, as in `hazard ratio [HR]` or `hazard ratio \[HR\]`.
  But `[HR](address)` and `[HR][label]` are links, whose text is a use.
- **A term** can't reach back past the end of a sentence. It's first looked for by its words'
  initials. A word may give later letters too, as in `tuberculosis (TB)`, and a few words may give
  none.
- **If the initials give no term,** and the short form has three or more letters, the term is the
  shortest run of words just before the parentheses that holds those letters in order, ignoring
  case, with the first letter beginning the first word. That finds `alanine aminotransferase (ALT)`.
  Such a term has no more words than the short form has letters. The parts of a hyphenated word
  count separately, and numbers aren't counted. It can't begin with a small word such as "a", "as"
  or "the".
- **The statistics CI, HR, OR, RR, SD and SE** are defined in parentheses or brackets only if their
  two letters begin two of the term's words, in order, or if your list of abbreviations gives the
  term. So `Coefficient (95% CI)` and `hypertension (HR, 1.5)` are uses.
- **Parentheses** that open directly after a letter, and close before the short form's open, are
  part of the term. So `poly(ethylene glycol) (PEG)` is a definition, and a report quotes it whole.
- **Two definitions conflict** if their terms differ by more than case, hyphens, spaces,
  parentheses, plurals and possessives.

### Headings, labels and keywords
- **A heading** such as "Abstract" or "References" is recognized whatever its case and punctuation,
  and with or without a number in digits or Roman numerals. A line that's all bold counts as a
  heading. One with code or a formula among its words is an ordinary heading, so what's under
  ``### `const` references`` is checked. An abstract's remark may still hold either.
- **The abstract** is what's under a heading "Abstract", one paragraph that begins `Abstract:` or
  `**Abstract**`, or `abstract:` in YAML front matter. If `Abstract:` stands alone, it's the next
  paragraph. With no other abstract, it's what's under the first heading "Summary", if a heading
  "Introduction" comes after that and none comes before. A remark in parentheses may follow either
  word, as in `Abstract (250 words)`.
- **A paragraph's first word** doesn't label it as the abstract or the references if the next word
  on its line has only small letters, and no colon or full stop comes between. So `*Abstract* words
  are hard` is main text. Keywords and lists of abbreviations keep their labels whatever follows.
- **Keywords** begin with `Keywords:` or `Key words:`, in any case, plain, bold or italic, at the
  start of a paragraph or of a line that follows a full stop. They run to the end of the paragraph,
  and don't end the section around them. A paragraph that begins `**Keywords**` or `Keywords.` is
  keywords too.

### Captions
- **A caption** is a paragraph or heading that begins with a label, such as `Figure 1.`,
  `**Fig. S2** Speed`, `Figure 2-1 (A) Speed`, `S1 Fig.`, `eTable 1.`, `Suppl. Fig. 1.` or `Table:`,
  but not `Figure 1 shows` or `S1 Fig. shows`. A picture's text, a `<figcaption>` and a `<caption>`
  are captions too.
- **A caption's title** needs no punctuation after the label if its first word has a capital, a
  digit or a Greek letter, as in `**Table 2** 30-day mortality`. An opening quotation mark may come
  before it, and so may panels' small letters, such as "a", "a, b" or "a–c". `**Fig. 2** **a** and
  **b** show` and `Table 1 [12] lists` aren't captions.
- **A table** whose columns are parted by `|` is read as part of the table's caption that's next to
  it. In the same way, a picture is read as part of the figure's caption that's next to it.
- **Tables that directly follow one another** share a caption, which is the one above if that has
  none yet, or else the one below. A key between them doesn't part them. Nor do ordinary paragraphs
  in a list of legends, or under a caption that's a heading. If the caption below would be left with
  no table, it gets the last of them. But it never gets another caption's only table, even if an
  earlier caption has one to spare. The same goes for pictures, unless one has a label that isn't
  the caption's.
- **A list of legends** runs from a heading "Figure legends", "Figure captions", "Figures" or
  "Tables", with or without "Supplementary" before it, to the next heading that isn't a caption. In
  it, a labeled paragraph or bold line takes what's under it, apart from footnotes, up to the next
  caption, rule or heading. Text that no caption takes is main text.

### A caption's key
A caption can define its abbreviations in a key:

    **Table 1.** BMI at entry

    | Measure | Mean (SD) |
    |---|---|
    | HbA1c | 8.1 (1.2) |

    Abbreviations: BMI, body mass index; HbA1c: glycated hemoglobin; SD = standard deviation.

- **An entry** is a short form, then a comma, colon or "=", then a term with at least one letter. It
  begins a sentence, or follows a semicolon, `Abbreviation:` or `Note:`, and runs to the next
  semicolon or the sentence's end. Both labels may be plural, in any case, plain, bold or italic.
- **A sentence is a key** if it begins with `Abbreviation:`, or if one entry's whole term would
  define its short form in parentheses, as in `CI, confidence interval.` Here one word will do for a
  statistic too, as in `SE, sensitivity.` Then all of its entries count. The rest of it is ordinary
  prose, and abbreviations inside a term are uses.
- **Keys count only in captions.** The one paragraph directly after a caption, or after its table or
  picture, becomes part of that caption if it holds a key.
- An entry defines its short form for the whole caption, wherever it stands, and conflicts as any
  definition does. If the caption has a table, and neither uses the name, its first entry gets "IQR
  is in the key but never used". Without a table it doesn't, since the picture may use it.

### The list of abbreviations
The list is what's under a heading "Abbreviations" or "List of abbreviations", or a paragraph
outside any caption that begins `Abbreviations:`. Write its entries as in a key, or one to a line,
list item or two-cell table row:

    ## Abbreviations

    EKG, electrocardiogram; CH4, methane.

    - HbA1c: glycated hemoglobin

    | Short form | Term |
    |---|---|
    | AgNP | silver nanoparticle |

The list isn't checked and defines nothing, so each section still needs its own definitions. But it
teaches terms that would be refused: with it, `glycated hemoglobin (HbA1c)` is a definition in any
section. The words before the short form have to agree with a listed term, as for conflicts. A
caption's key teaches nothing.

### Authors' initials
In an author statement, an author's initials need no definition. They're neither a use nor a
definition, even in "Mary Lee (ML)". Only TKB is reported here:

    ---
    author: Jane A. Roe and Li Wei
    ---

    ## Author contributions

    JAR and LW designed the study. JR checked LW's data, and TKB drew the figures.

- **The authors** are given by `author:` or `authors:` in the YAML front matter. They stand on that
  line, with or without square brackets, or in a list under it whose items are names or have a
  `name:`. Whatever else an item holds, such as an affiliation, is ignored. Commas, semicolons and
  "and" separate names. Quotes, and superscripts such as `^1,2^`, are no part of a name.
- **Initials** are the first letters of a name's capitalized words, or just the first and last of
  those. A hyphen or a dot also separates words, so "Jean-Paul van der Berg" gives JPB and JB. A
  name with only one capitalized word gives none. Initials may be possessive. Joined to another
  word, as in "an ML-based tool", they're an ordinary use.
- **An author statement** is what's under one of these headings, up to the next heading or rule:
  "Author contributions", "Authors' contributions", "Contributors", "Funding", "Competing
  interests", "Conflict of interest", "Conflicts of interest", "Acknowledgments" or
  "Acknowledgements". So is one paragraph that begins with such words and a colon, plain, bold or
  italic, unless it's part of a legend in a list of legends. A footnote, or a caption with its
  tables, pictures and key, is no part of the statement above it.

A statement stays in the section where it stands, and the rest of it is checked as usual. So grant
numbers and other people's initials are still reported.

## Limits
Each subject first lists the limits that can hide a fault, so check those places by eye. The others
lead to a complaint about a sound manuscript, which you can avoid by rewording it or by listing the
term as known. But any word that's wrongly taken for a use can also hide that its definition is
never used again.

### Short forms
These can hide a fault:
- Short forms with fewer than two capitals (Hb, ppm, 3D) or with dots (U.S.) aren't checked.
- OR is also a common word, so its uses are reported only if you define it somewhere.
- A name after a subscript and "@" isn't seen, as in `Fe₃O₄@MOF`. `Au@MOF` is a use of MOF.

These complain of a sound manuscript:
- A short form can't be defined if it has a prime, a comma, most signs, an italic first letter, a
  subscript inside it, a space or a formula. Examples are `(5′UTR)`, `(2,4-DNP)`, `(ER−)`, `(%BF)`,
  `(*k*NN)`, `(TiO~2~-NPs)`, `(CAR T)` and `(TNF-$\alpha$)`. `(ER+)` and `(kNN)` can be.
- A note's mark that's a raised letter joins the name, so `BMIᵃ` isn't BMI, even if BMI is listed
  as known. `BMI^a^` and `BMI²` are BMI.
- A capital S isn't a plural, so `# CENTRAL PROCESSING UNITS (CPUS)` defines CPUS and not CPU.
- "GaAs" is reported as "GaA", since nothing tells it from a plural. Listing GaAs as known silences
  it.
- Gene names and chemical formulas are taken for abbreviations.
- Known terms that follow "C#" on its line are ignored, since the `#` starts a comment.

### Terms and conflicts
These can hide a fault:
- Words that hold a short form's letters by chance define it. So "several methods (SVM, LDA)"
  defines SVM, "a higher risk (HR, 1.5)" defines HR, and "Change in weight (95% CI)" defines CI.
  That can also make a false conflict, as between "an abnormal result (ALT)" and "alanine
  aminotransferase (ALT)".
- A term begins at its short form's first letter. So "type 1 diabetes mellitus (DM)" and "type 2
  diabetes mellitus (DM)" don't conflict, and nor do "2-aminopurine (AP)" and "4-aminopurine (AP)".
- Plurals are told by their endings, in [src/plurals.stet](src/plurals.stet), with no dictionary. So
  "base" agrees with "basis", and "chat" with "cheat".

These complain of a sound manuscript:
- A term that lacks its short form's letters, such as `glycated hemoglobin (HbA1c)`, is refused
  unless your list of abbreviations gives it. `CPU (central processing unit)` isn't a definition
  either.
- A colon or another short form's parentheses end a term. So "Kidney Disease: Improving Global
  Outcomes (KDIGO)" and "magnetic resonance (MR) imaging (MRI)" are refused.
- The word before a term may be taken into it, so that the term conflicts with itself. "Pure
  polypropylene (PP)" conflicts with "polypropylene (PP)".
- Some plurals aren't seen. "Mouse" conflicts with "mice", and "systemsbiology" with "systems
  biology". Nor is a plural in "us" or "is" seen before the last word, as in "GPUs per node".

### The abstract and front matter
These can hide a fault:
- An abstract in HTML, Pandoc's `:::` or `\begin{abstract}` is main text. It gets the warning if the
  manuscript has a Markdown heading. `**Abstract** we study…` is main text too, without a colon.
- An item "Abstract" in a table of contents is taken for the abstract's label, and the next item for
  its text. Then no "Summary" stands in, and there's no warning.
- With `# Abstract`, then the paper under `## Background`, and then `# References`, the whole paper
  is the abstract. A heading "Introduction" would end it.
- If "Word count: 200" comes between `## Abstract` and its subheading `**Introduction**`, the
  abstract ends there. The rest of it is main text, with no warning.
- Two abstracts in one file, as in a thesis, are one section and share their definitions.
- An abstract in front matter isn't read as YAML. So the ML of `"…\nML wins."` isn't seen, while a
  `# TODO` comment is checked.
- Front matter with a blank line before or after its first `---` is main text, along with its
  abstract, and names no author.

### Captions, tables and pictures
These can hide a fault, since the text is checked against another section's definitions. For the
same reason, they can complain of a sound manuscript.
- `Scheme 1`, `**Figure.** Speed`, `\noindent **Figure 1.**`, `\caption{…}` and a label in a table's
  cell don't begin a caption. Nor does `S1 Fig.` before "and", "also" or a word of small letters
  that ends in "s", which is taken for a verb.
- A title in small letters, as in `**Fig. 1** in vivo data`, needs punctuation after the label, or
  it's main text. So does one that begins with code or a formula.
- A sentence that looks like a title is a caption, as are `Figure 2 A and B show`, `Fig. 2 B shows`
  and `Table 1 [12a] lists`. So is a line that begins `Figure 2.` after one that ends with "e.g.",
  "cf." or "Suppl.".
- Inside a paragraph, a label begins a caption only on a line after a dot or a picture. So captions
  on neighboring lines are one section if the first has no full stop.
- A caption is one paragraph, unless it's a heading, in HTML or in a list of legends. There, a
  paragraph that's all bold, such as `**(A) Speed.**`, is a heading, and so ends the list.
- Outside a list of legends or a caption that's a heading, a paragraph parts two tables or pictures.
  So does a heading anywhere, or a bold line such as `**Panel B**`. If a caption directly follows
  the second table, it's then taken to stand under that table, and so may the captions after it.
- A figure that's laid out as a table, or a table that's a picture, is parted from its caption. So
  is a table with `\footnotesize` between them, and "Table 1 (continued)" is no part of Table 1.
- HTML tables, and Pandoc's simple and grid tables, are read as ordinary paragraphs. So their cells
  aren't part of the caption next to them, even if it's their own `<caption>`.

This one only complains of a sound manuscript:
- Each word of a caption in capitals, such as `TABLE I. COMPARISON OF METHODS`, may be reported,
  unless the caption is a heading.

### Keys
This can hide a fault:
- A list can be a key by chance. "Figure 2. AUC, accuracy and recall by model." defines AUC, and
  main text that begins so, after a picture, joins its caption.

These complain of a sound manuscript:
- Other styles of key, such as "BMI indicates…" or "BMI – body mass index", aren't recognized. If
  entries are parted by commas or line breaks, or are items of a list, at most the first counts.
- Only the first paragraph after a table can join its caption. A key in a later note doesn't count,
  unless the caption is a heading or in a list of legends.
- An entry begins with its short form. So "95% CI, 95% confidence interval" is only a use of CI, and
  `^a^BMI, body mass index.` is only a use of BMI.
- If a table's only mention is the definition "body mass index (BMI)", the BMI of its key is "in the
  key but never used".
- An entry's term is taken whole, while one before parentheses begins at its short form's first
  letter. So in one caption, "6MWT, 6-minute walk test" conflicts with "6-minute walk test (6MWT)".
- A key that's all bold, or whose bold label has a paragraph to itself, is taken for a heading. The
  next subject says what that can hide.

### Keywords, references and footnotes
These can hide a fault:
- `**Keywords:**` or `**Abbreviations:**`, alone in its paragraph, is a heading, so it hides all the
  text up to the next one.
- Prose such as `*References* CPUs hold` is skipped, since its second word has a capital.
- A footnote is read where it's written, and not where it's cited. So one at the end of the file
  comes after every use, and is main text even if the abstract cites it.

These complain of a sound manuscript:
- A letter isn't taken for a heading's numbering, so what's under "B. References" is checked.
- `**References** van Dyke JA` needs a colon, or it's main text.

### Authors
These can hide a fault:
- With Mary Lee as an author, a statement's ML is her even where you meant machine learning. So it
  isn't reported if it's undefined, and "machine learning (ML)" there defines nothing.
- An inline `^[note]`, or a table inside a footnote, is part of the statement where it stands.

These complain of a sound manuscript:
- Authors who are named only in the text aren't recognized, so their statements are checked as any
  other text is. Name them in the front matter, or list their initials as known.
- A `name:` that's split into `given:` and `family:` gives no initials. Nor do lines under `author:`
  that aren't a list, or "Roe, Jane", which is two names of one word.
- Every capitalized word is part of a name. So `Dr. Jane A. Roe`, `Jane A. Roe Jr.`, `Jane A. Roe
  (Oxford University)` and `Jane A. Roe & Li Wei` don't give JAR.
- "Funding: SW paid." after a legend in a list of legends isn't a statement.

### Code, addresses and other markup
These can hide a fault:
- A wrapped line such as `[CI]: 0.6–0.8).` is taken for a link's definition, and is dropped.
- An indented paragraph under Pandoc's `a.` or `(i)`, or under `!!! note`, is taken for code.
- LaTeX commands are skipped with their first argument, so `\emph{ML}` and `\caption{ML}` aren't
  checked.
- HTML headings are read as plain text. Pandoc's `:::` blocks aren't recognized, and
  included files aren't read.
- Where a stray mark pairs with one that was meant as code, the first wins. What they enclose is
  hidden, and what they leave outside is checked. The mark may be a `$$` that opens a line, or a
  lone backtick earlier in a paragraph or a table's row.
- A `$`, `]`, `}` or `**` in an address that has no link's markup, `://` or `www.` can pair with one
  outside it.
- Lists, quotes and pictures that are nested more than 32 deep are read as plain text.

These complain of a sound manuscript. You can avoid them by writing the text as code.
- A file's name is skipped only if its ending is two or more small letters, as in `GWAS.py`. So
  `GWAS.R`, `MRI.h5` and `DATA.CSV` are checked, as are the folders in a path such as
  `data/CPU/run.csv`.
- A bare address is checked after the colon of `git@github.com:NVIDIA/apex.git`, and after a `|`.
- Formulas in `\(…\)`, `\[…\]` or `\begin{equation}` are checked as prose, and so is the text of
  `[[wiki links]]`.

## What's proved, and what's only tested
A proof holds for every manuscript, while a test tries only some. In short, the judging of
definitions and uses is proved, and most of the work of finding them in the Markdown is only tested.
That's where the limits above come from. The proofs cover runs that don't crash, and that none does
is only tested. `stet prove` checks the proofs, and `stet test --scripts` runs the tests.

**The report.** These proofs start from the definitions and uses that were found. Finding them, and
putting them in reading order, is only tested.
- Every use before a definition or without one, every definition that disagrees with the first, and
  every first definition that no use follows has a finding that gives its line.
- A name in a caption's key is the exception: in that caption it's never called undefined, early or
  never used again. Its conflicts are still reported. So is its first entry, if the key is a table's
  and the name isn't used.
- Every finding is true of its own section, and gives the right lines and terms. So an abbreviation
  that's defined once and used only afterward has none. Nor has a name on the list of known terms.
- The findings are printed in the order of their lines, and no other text is printed among them.
  Each begins with its file, line, section and abbreviation, and shows its other lines.
- The exit code is then 0 if there were none, and 1 if there were some. A run that fails exits with
  2 or 3.

The rest of the wording is only tested, as is that no fault is reported twice. So are reading the
manuscript and the lists of known terms, and handing them to the check.

**Sections.** Which section a paragraph, table or picture belongs to is only tested, as is that
every section reaches the check.
- Each paragraph, table or picture is put in the section that was chosen for it, and in no other.
- A section's faults are judged by its own definitions and uses alone.
- Other sections and their keys can't change a section's definitions, or its uses of the names that
  it defines. Only what the whole manuscript shares can: the known terms, the list of abbreviations
  and the authors.
- If a heading was found, either there's a section for the abstract or it's noted as missing. That
  the section holds the right text, and that the warning is printed just when it should be, are only
  tested.

Other sections can still make a word such as ResNet count as an undefined name, or change where such
a name ends, which is only tested. They also decide between "never defined" and "only defined in
another section", and that choice is proved.

**Keys and the list.** Finding keys, the list and their entries is only tested. So are telling
captions from other sections, matching a listed term, and treating brackets as parentheses.
- Where keys are looked for, each entry that's found is recorded as a definition. That they're
  looked for in every caption, and that an entry reaches the check and isn't a use, is only tested.
- Outside a caption, a key defines nothing, and nor does the list alone: every definition has a
  parenthesis or a bracket that opens at most one word before its short form.

**Authors.** Finding the authors, their initials and the lines of their statements is only tested,
as is that the authors' order never changes the report.
- A word is taken for initials exactly if it's on one of those lines, is one of those initials, with
  or without `'s`, and isn't in a compound. Telling compounds is only tested.
- No use or definition that reaches the check is made of such words alone.

**Code and addresses.** These proofs are about one step of reading. That the steps add up to "code
and addresses never trigger a finding" is only tested.
- Tildes (three or more) or exactly three backticks at the margin open a fence. That line, the lines
  inside any fence, and lines of indented code leave no text to check.
- A fence ends only at a closing row, or with its list or quote. A closing row that's indented by
  less than four spaces always ends it. That the closing row has to match the opening one, in its
  marks and its length, is only tested.
- Inline code leaves no text to check, once its opening backtick is reached. Ordinary text and bare
  addresses never hide that backtick.
- A link's address leaves no text to check, if it has no parentheses, quotes, `<` or `\`.

Other ways to open a fence, other addresses, link titles, link definitions and HTML code are only
tested.

**Line numbers.** Taking out inline markup keeps the count of line breaks at every step, a word's
line counts the breaks before it, and a mention has its first word's line. The line on which a
block, a caption or a picture begins is only tested, as is that table rows, removing keywords and
normalizing accents keep the lines.

**Terms and names.** Agreement is consistent: a term agrees with itself, and two that agree with a
third agree with each other. So the order of the definitions never decides whether there's a
conflict. Which spellings agree is only tested. A name that ends in A to Z or a digit is proved to
be the same name with `s`, `'s`, `s'` or `'` after it. Curly apostrophes, and endings inside a
compound, are only tested.

**The tests** cover the rest, including keywords. Many are examples, and the others do more:
- They compare the reports on generated manuscripts with a plain model. These have tables, five
  kinds of caption, compound and mixed-case names, respelled terms, known terms, keys, a list of
  abbreviations, and authors with their statements.
- They compare reports with the authors in different orders, and try many ways to write them in
  YAML.
- They compare captions and footnotes before an author statement and after it.
- They compare reports with square brackets and with parentheses, and try a key on each side of its
  caption, table and picture.
- They compare reports with and without generated keywords, code and addresses.
- They try many ways to head an abstract or a list of legends, compare generated lists with a plain
  model, and compare legends before and after they're split into paragraphs.
- They give captions any number of tables or pictures, on either side, and expect each to keep its
  own.
- They try titles and sentences after a label, with each kind of panel letter and quotation mark.
- They try code and formulas in each heading that's recognized, and many words after a paragraph's
  label.
- They try every Unicode space after a bare address.
- They try every short phrase of some sample words against the rules for terms and for statistics,
  and every pair of 49 nouns in 12 spellings against the rule for conflicts.
- They run manuscripts of 200,000 lines and more.
