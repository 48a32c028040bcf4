# Reviews

## 2027-01-07, at cda7233

I read the code, and ran about 300 small manuscripts through the built program: front matter and
statements, abstracts, captions, keys, code, addresses, known terms, and prose that resembles each.
I also tried a folder, a full disk, text that isn't UTF-8, and the program's own output. None of
60,000 jumbles of markup crashed it. Of 36 large inputs, up to 8 MB, the slowest took 4 seconds.

### Bugs, worst first

**1. A caption's second table goes to the next caption, and the later tables shift with it.**

    # Tables

    Table 1. Body mass index (BMI) in men and women.

    | BMI in men |
    |---|

    | BMI in women |
    |---|

    Table 2. Heart rate (HR).

    | HR |
    |---|

    Table 3. Blood pressure (BP).

    | BP |
    |---|

- Right: no findings. In a list of legends, a caption takes what's under it up to the next one.
- Got: "8: Table 2: BMI is used but only defined in another section", "11: Table 2: HR is defined
  but never used again" and "13: Table 3: HR is used but only defined in another section".
- It hides faults too. With "HR in women" on line 8, nothing is said of that line, though Table 1
  never defines HR.
- The same happens with captions that are headings (`## Table 1. …`). A second picture under a
  legend goes to the next legend too. With no `# Tables`, Table 3 also loses its table to the main
  text.

**2. Prose that only resembles a title is skipped, or is taken for the abstract, with no warning.**

    ### `const` references

    The CPU is fast.

- Right: CPU is never defined, as is reported under "### Const references". This heading isn't
  "References": only case, numbering and punctuation are to be ignored, and not code or a formula.
- Got: no findings and exit code 0. All the text up to the next heading is unchecked. So it is under
  ``### `SELECT` keywords``, and what's under ``### Abstract `Shape` `` becomes part of the abstract.
- The paragraphs `*References* are pointers that the CPU follows.` and `References—pointers that
  can't be null—are followed by the CPU.` aren't checked either. README.md exempts only what's under
  "References".
- The paragraph `*Abstract* words are hard for ML.` is read as the abstract, even in a paper that
  has one. So ML, defined just above it, is "only defined in another section".

**3. A sentence that refers to a figure is taken for its caption.**

    Machine learning (ML) is good.

    Figure 2 A and B show that ML wins.

- Right: no findings. README.md says that `Figure 1 shows` isn't a caption.
- Got: "1: main text: ML is defined but never used again" and "3: Figure 2: ML is used but only
  defined in another section". `Fig. 2 B shows` does the same.
- So does a sentence that wraps after "e.g.", "cf." or "Suppl.", whose dot isn't a full stop:
  `Machine learning (ML) is good, see e.g.` and then the line `Figure 2. ML wins.`

**4. An abbreviation after a subscript and "@" isn't seen.** This is how coated particles are named.

    A metal–organic framework (MOF) coats it. Fe₃O₄@MOF was made.

- Right: no findings, since MOF is used, as it is in `Au@MOF`.
- Got: "MOF is defined but never used again". With no definition, nothing is reported.
  `Fe~3~O~4~@MOF` and `SiO<sub>2</sub>@PEG` lose the name too.

**5. Known terms that are listed after "C#" are still reported.**

    <!-- known-abbreviations: C#, CPU -->

    The CPU is fast.

- Right: no findings, by rule 7. README.md has `#` start a comment only in a file of terms.
- Got: "3: main text: CPU is used but never defined". `--known 'C#,CPU'` does the same.

**6. Two kinds of bare address trigger a finding.**

    Clone git@github.com:NVIDIA/apex.git, or see https://example.org/api?ids=a|BRCA1 now.

- Right: no findings, by SPEC.md and rule 6.
- Got: NVIDIA and BRCA1 are each "used but never defined".

### Gaps for the owner to decide
README.md or NOTES.md names or allows each of these. I tried them, and they could hurt an author.

These miss a fault and say nothing:
- `**Abbreviations:**` alone in its paragraph, as under a table, hides all the text up to the next
  heading. So does `**Keywords:**`.
- A list can be a key by chance. "Figure 2. AUC, accuracy and recall by model." defines AUC, so the
  missing definition isn't reported. Main text that begins so, after a picture, joins its caption.
- With `# Abstract`, then the paper under `## Background`, and then `# References`, the whole paper
  is the abstract. So the abstract's definitions count for the main text.
- If Mary Lee is an author, an undefined ML passes in a caption that follows "Acknowledgments". And
  "ML paid" in a statement hides that "machine learning (ML)" is never used again. Both are open
  questions in NOTES.md.
- A footnote at the end is main text even if the abstract cites it, and `\emph{CPU}` isn't checked.

These complain of a sound manuscript:
- A role can define an author's initials by chance. With Mary Lee and Sam Wu as authors,
  "Methodology (ML); software (SW)." under "Author contributions" gives a conflict with "machine
  learning", and "SW is defined but never used again". Many journals ask for statements in this form.
- JAR is reported if the author is written `Jane A. Roe & Li Wei`, `Dr. Jane A. Roe`,
  `Jane A. Roe Jr.` or `- Jane A. Roe (Oxford University)`, or with `given:` and `family:`.
- "6MWT, 6-minute walk test" conflicts with "6-minute walk test (6MWT)" in one caption, "mouse"
  conflicts with "mice", and each word of `TABLE I. COMPARISON OF METHODS` is reported.
- A key in a table's second note is main text, and "Funding: SW paid." after a legend in a list of
  legends isn't a statement.

These aren't handled, and "What's left out" doesn't say so:
- The cells of Pandoc's simple tables, which have rows of dashes and no bars, are main text even
  under a caption. So are those of an HTML table with a `<caption>`.
- Formulas in `\(…\)`, `\[…\]` or `\begin{equation}` are checked as prose.
- Front matter with a blank line before or after its first `---` is main text, and names no author.
