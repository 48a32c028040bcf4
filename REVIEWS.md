# Reviews

## 2027-01-07, at cda7233

I read the code, and ran about 300 small manuscripts through the built program: front matter and
statements, abstracts, captions, keys, code, addresses, known terms, and prose that resembles each.
I also tried a folder, a full disk, text that isn't UTF-8, and the program's own output. None of
60,000 jumbles of markup crashed it. Of 36 large inputs, up to 8 MB, the slowest took 4 seconds.

### Bugs, worst first

**1. A caption's second table goes to the next caption, and the later tables shift with it.**

    # Tables

    Table 1. Body mass index (BMI) in men and women.

    | BMI in men |
    |---|

    | BMI in women |
    |---|

    Table 2. Heart rate (HR).

    | HR |
    |---|

    Table 3. Blood pressure (BP).

    | BP |
    |---|

- Right: no findings. In a list of legends, a caption takes what's under it up to the next one.
- Got: "8: Table 2: BMI is used but only defined in another section", "11: Table 2: HR is defined
  but never used again" and "13: Table 3: HR is used but only defined in another section".
- It hides faults too. With "HR in women" on line 8, nothing is said of that line, though Table 1
  never defines HR.
- The same happens with captions that are headings (`## Table 1. …`). A second picture under a
  legend goes to the next legend too. With no `# Tables`, Table 3 also loses its table to the main
  text.

**2. Prose that only resembles a title is skipped, or is taken for the abstract, with no warning.**

    ### `const` references

    The CPU is fast.

- Right: CPU is never defined, as is reported under "### Const references". This heading isn't
  "References": only case, numbering and punctuation are to be ignored, and not code or a formula.
- Got: no findings and exit code 0. All the text up to the next heading is unchecked. So it is under
  ``### `SELECT` keywords``, and what's under ``### Abstract `Shape` `` becomes part of the abstract.
- The paragraphs `*References* are pointers that the CPU follows.` and `References—pointers that
  can't be null—are followed by the CPU.` aren't checked either. README.md exempts only what's under
  "References".
- The paragraph `*Abstract* words are hard for ML.` is read as the abstract, even in a paper that
  has one. So ML, defined just above it, is "only defined in another section".

**3. A sentence that refers to a figure is taken for its caption.**

    Machine learning (ML) is good.

    Figure 2 A and B show that ML wins.

- Right: no findings. README.md says that `Figure 1 shows` isn't a caption.
- Got: "1: main text: ML is defined but never used again" and "3: Figure 2: ML is used but only
  defined in another section". `Fig. 2 B shows` does the same.
- So does a sentence that wraps after "e.g.", "cf." or "Suppl.", whose dot isn't a full stop:
  `Machine learning (ML) is good, see e.g.` and then the line `Figure 2. ML wins.`

**4. An abbreviation after a subscript and "@" isn't seen.** This is how coated particles are named.

    A metal–organic framework (MOF) coats it. Fe₃O₄@MOF was made.

- Right: no findings, since MOF is used, as it is in `Au@MOF`.
- Got: "MOF is defined but never used again". With no definition, nothing is reported.
  `Fe~3~O~4~@MOF` and `SiO<sub>2</sub>@PEG` lose the name too.

**5. Known terms that are listed after "C#" are still reported.**

    <!-- known-abbreviations: C#, CPU -->

    The CPU is fast.

- Right: no findings, by rule 7. README.md has `#` start a comment only in a file of terms.
- Got: "3: main text: CPU is used but never defined". `--known 'C#,CPU'` does the same.

**6. Two kinds of bare address trigger a finding.**

    Clone git@github.com:NVIDIA/apex.git, or see https://example.org/api?ids=a|BRCA1 now.

- Right: no findings, by SPEC.md and rule 6.
- Got: NVIDIA and BRCA1 are each "used but never defined".

### Gaps for the owner to decide
README.md or NOTES.md names or allows each of these. I tried them, and they could hurt an author.

These miss a fault and say nothing:
- `**Abbreviations:**` alone in its paragraph, as under a table, hides all the text up to the next
  heading. So does `**Keywords:**`.
- A list can be a key by chance. "Figure 2. AUC, accuracy and recall by model." defines AUC, so the
  missing definition isn't reported. Main text that begins so, after a picture, joins its caption.
- With `# Abstract`, then the paper under `## Background`, and then `# References`, the whole paper
  is the abstract. So the abstract's definitions count for the main text.
- If Mary Lee is an author, an undefined ML passes in a caption that follows "Acknowledgments". And
  "ML paid" in a statement hides that "machine learning (ML)" is never used again. Both are open
  questions in NOTES.md.
- A footnote at the end is main text even if the abstract cites it, and `\emph{CPU}` isn't checked.

These complain of a sound manuscript:
- A role can define an author's initials by chance. With Mary Lee and Sam Wu as authors,
  "Methodology (ML); software (SW)." under "Author contributions" gives a conflict with "machine
  learning", and "SW is defined but never used again". Many journals ask for statements in this form.
- JAR is reported if the author is written `Jane A. Roe & Li Wei`, `Dr. Jane A. Roe`,
  `Jane A. Roe Jr.` or `- Jane A. Roe (Oxford University)`, or with `given:` and `family:`.
- "6MWT, 6-minute walk test" conflicts with "6-minute walk test (6MWT)" in one caption, "mouse"
  conflicts with "mice", and each word of `TABLE I. COMPARISON OF METHODS` is reported.
- A key in a table's second note is main text, and "Funding: SW paid." after a legend in a list of
  legends isn't a statement.

These aren't handled, and "What's left out" doesn't say so:
- The cells of Pandoc's simple tables, which have rows of dashes and no bars, are main text even
  under a caption. So are those of an HTML table with a `<caption>`.
- Formulas in `\(…\)`, `\[…\]` or `\begin{equation}` are checked as prose.
- Front matter with a blank line before or after its first `---` is main text, and names no author.

## 2027-01-07, a second review, at ed4c6cd

The code is the same as above, so those six bugs still stand. I read it, and ran about 300 other
small manuscripts through the built program: how terms are matched in medical and chemical prose,
short forms with signs and markup, journals' styles of caption, table notes, wrapped lines, tables
of contents, abstracts in YAML, file names and what converters write. Nothing crashed. Of 19 large
inputs, up to 8 MB, with embedded pictures, SVG and long tables, the slowest took 4 seconds.

### Bugs, worst first

**7. One ordinary word defines a short form of two letters.** This is a common table of results:

    Table 1. Model.

    | Term | Coefficient (95% CI) |
    |---|---|
    | Age | 1 (0 to 2) |

    CI, confidence interval.

- Right: no findings, as with "Estimate (95% CI)". README.md warns of chance matches, but it says
  that letters inside a word count only for short forms of three or more letters.
- Got: `7: Table 1: CI is defined as "confidence interval", which conflicts with "Coefficient" on
  line 3`, and "7: Table 1: CI is in the key but never used".
- "The slope (SE)" and "The mean score (SE)" conflict with "standard error (SE)" in the same way.
- It hides faults too. `The coefficient (95% CI) was 1. The CI is wide.` gets no finding, though CI
  is never defined.

**8. A caption with a bold label is missed if its title's first word has no capital.**

    Machine learning (ML) is good. ML wins.

    **Table 2** 30-day mortality by ML

- Right: "3: Table 2: ML is used but only defined in another section", as for `**Table 2** Mortality
  by ML`. README.md gives `**Fig. S2** Speed` as a caption, and names no such limit.
- Got: no findings and exit code 0. The caption, and any table under it, is read as main text.
- So are `**Fig. 1** **a** Speed of ML`, which begins with a panel's letter, `**Fig. 1** p53 by ML`,
  `**Fig. 1** “Fast” ML` and the heading `## Figure 1 p53 by ML`. In a list of legends, such a
  legend joins the one above, and passes on its definitions.

**9. A definition is refused if its short form has a prime, a comma, a sign or an italic letter.**

    The 5′ untranslated region (5′UTR) is short. The 5′UTR folds.

- Right: no findings, by rule 3. The term has the short form's letters, and stands just before it.
- Got: "1: main text: UTR is used but never defined". Putting it in the list of abbreviations
  doesn't help.
- So are `estrogen receptor-negative (ER−)`, `2,4-dinitrophenol (2,4-DNP)`, `percent body fat (%BF)`,
  `*k*-nearest neighbors (*k*NN)` and `titanium oxide nanoparticles (TiO~2~-NPs)`. Yet `(ER+)`,
  `(kNN)` and `(TiO2-NPs)` are accepted.

**10. The same term, written twice, conflicts with itself.**

    Pure polypropylene (PP) melts. PP is cheap.
    We used polypropylene (PP).

- Right: no findings. NOTES.md says that repeating a definition with the same term is no fault.
- Got: `2: main text: PP is defined as "polypropylene", which conflicts with "Pure polypropylene" on
  line 1`. "Then transthoracic echocardiography (TTE)" does the same.

**11. A wrapped line that begins with a short form in brackets and a colon is dropped.**

    It fell (95% confidence interval
    [CI]: 0.6–0.8).
    The CI is wide.

- Right: no findings, as when the first two lines are one. In Markdown, a link definition can't
  interrupt a paragraph.
- Got: "3: main text: CI is used but never defined". Without line 3, nothing is reported, though CI
  is then never used again.

**12. A table's note mark becomes part of a name, or spoils a key.**

    Body mass index (BMI) rose. BMIᵃ fell.

- Right: no findings, as with `BMI^a^` and `BMI²`. NOTES.md says that a superscript is no part of a
  name.
- Got: "BMI is defined but never used again" and "BMIᵃ is used but never defined". `--known BMI`
  doesn't silence the second.
- Under a captioned table, `^a^BMI, body mass index.` isn't a key, so BMI is "never defined" in both
  the table and the main text. `<sup>a</sup>BMI, body mass index.` is one.

**13. A figure that's laid out as a table, or a table that's a picture, is parted from its caption.**

    | ![](a.png) | ![](b.png) |
    |---|---|
    | (a) CNN | (b) Baseline |

    Figure 1. Output of a convolutional neural network (CNN).

- Right: no findings. README.md says that the table or image next to a labeled paragraph is read as
  part of it.
- Got: "3: main text: CNN is used but only defined in another section" and "5: Figure 1: CNN is
  defined but never used again".
- `![BMI by age](t.png)` under `Table 1. Body mass index (BMI).` gets two such findings too.

**14. A table of contents is taken for the abstract.** This is a relative of bug 2.

    1. Abstract
    2. Introduction

    ## Summary

    We use machine learning (ML). ML wins.

    ## Introduction

    ML is used.

- Right: ML on line 10 is only defined in another section, as is reported without the list.
- Got: no findings and no warning, against rule 11. In a paper that has `## Abstract`, the item
  after "Abstract" is read with it, so `- Why ML` is "used before its definition" in the abstract.

**15. Some file names trigger findings.**

    Run GWAS.R on MRI.h5, CT.mp4 and DATA.CSV.

- Right: no findings, as with `GWAS.py` and `DATA.csv`. README.md says that file names are never
  checked.
- Got: GWAS, MRI, CT, DATA and CSV are each "used but never defined".

**16. An abstract in front matter isn't read as YAML.**

    ---
    abstract: "We use machine learning (ML).\nML wins."
    ---

- Right: no findings, since `\n` is a line break there, and ML is used after it.
- Got: "2: abstract: ML is defined but never used again". Also, the YAML comment in
  `abstract: Machine learning (ML), ML. # TODO fix` gives "TODO is used but never defined".

### More gaps for the owner to decide
README.md or NOTES.md names or allows these:
- "Smokers had a higher risk (HR, 1.5)" defines HR by its initials, and so conflicts with "hazard
  ratio (HR)". Medical papers often have this sentence.
- A term begins at its short form's first letter. So "type 1 diabetes mellitus (DM)" and "type 2
  diabetes mellitus (DM)" don't conflict, and nor do "2-aminopurine (AP)" and "4-aminopurine (AP)".
- A key whose entries are parted by commas or by line breaks, or are items of a list, defines at
  most the first: `Abbreviations: BMI = body mass index, SD = standard deviation.`
- If "Word count: 200" comes between `## Abstract` and its `**Introduction**`, the abstract ends
  there. The rest of it is main text, with no warning.

These aren't handled, and "What's left out" doesn't say so. The first three can miss a fault:
- `**Figure.** Speed` and `**Table.** Ages`, as some journals label an only figure or table, aren't
  captions. Nor is `\noindent **Figure 1.** Speed`.
- An indented paragraph under Pandoc's `a.` or `(i)`, or under `!!! note`, is taken for code.
- Two abstracts in one file, as in a thesis, are one section and share their definitions.
- A short form with a space or a formula can't be defined: `(CAR T)`, `(TNF-$\alpha$)`.
- A colon or another short form's parentheses end a term, so "Kidney Disease: Improving Global
  Outcomes (KDIGO)" and "magnetic resonance (MR) imaging (MRI)" don't "spell it out".
- A table under "Table 1 (continued)" can't use Table 1's definitions. `\footnotesize` parts a table
  from its caption.
- A letter isn't taken for a heading's numbering, so what's under "B. References" is checked.
