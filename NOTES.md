# Notes

## Rules that must always hold
A section is the main text, the abstract, or one caption with its legend and its key. These rules
hold of the manuscript as it's read. Where README.md's limits say that some text is misread, the
report follows that reading, so a fault may be missed or a sound manuscript blamed.

1. If I use an abbreviation before I define it, or never define it, I'm told on which lines. A
   key's entry counts as coming before all of its caption's uses, wherever the key stands and
   whatever the order of its entries.
2. If I define an abbreviation in conflicting ways, or never use it again, I'm told on which lines.
   One that's in a key is unused only if the caption has a table, and neither uses it.
3. An abbreviation that I define once, and use only afterward, raises no complaint. The limits list
   the definitions and uses that aren't recognized, such as `(5′UTR)`.
4. Each section needs its own definitions. A definition, a key's entry or a use in one section never
   counts toward another, and my list of abbreviations never stands in for a definition. Different
   terms in different sections aren't a conflict.
5. Plurals and possessives are the same abbreviation. A plural's "s" is a small letter.
6. Code and link addresses never trigger a finding. Where a stray mark pairs with one that was meant
   as code, the first wins, and what it leaves outside isn't code. Some bare addresses and file
   names are checked, as the limits say.
7. A term that I've listed as known is never reported. What follows a `#` on its line isn't listed.
8. What I put in my keywords never changes the findings. (Rule 7 comes first: a
   `known-abbreviations` comment counts there too.)
9. Two terms that agree with a third agree with each other, so the order of my definitions never
   decides whether there's a conflict.
10. Every finding is printed, and the exit code is 0 only if there were none.
11. If my manuscript has a heading, either its abstract is read on its own or I'm warned that none
    was found. The exception is that other text, such as an item "Abstract" in a table of contents,
    can be taken for the abstract.
12. In a list of legends, splitting a legend into paragraphs between its sentences changes only the
    line numbers in my report. The exception is a sentence that means something else at the start of
    a paragraph: one that's all bold, such as `**(A) Speed.**`, is a heading once it stands alone,
    and one that's split off may begin a caption, keywords or an abstract.
13. A second table or picture never shifts the later ones to other captions. It's a second one if
    nothing parts it from the first, as README.md says.
14. An author's initials in an author statement aren't an abbreviation, so they never define one or
    count as its use. The order of my authors never changes the report.
15. A caption is checked the same whether it stands before or after an author statement.

## Other rules
Neither SPEC.md nor README.md gives these.

### Findings
- Each abbreviation gets one finding in a section for its early or undefined uses, which lists all
  their lines. A definition's line is that of its short form.
- A definition that a caption never uses again is reported, though the picture itself may use it.
- Repeating a definition is no fault, so long as the same term is found both times.
- A use in a heading, the paper's title included, counts. In a heading that's all capitals, only
  abbreviations that are defined somewhere count.

### Names
- A dash in a defined name counts as a hyphen, so "LC–MS" and `LC--MS` are LC-MS. A range of panels
  between A and L, as in "control animals (A–C)", isn't a short form.
- In a compound, the longest defined name wins: "RT-PCR" is a use of PCR only if the section doesn't
  define RT-PCR.
- Words with an underscore inside, and what's in `<sup>`, aren't checked. Nor is a short subscript
  or superscript right after a word. It's no part of a name, unless it's a raised letter such as
  "ᵃ". So `FEV~1~` and "FEV₁" are FEV, while "FEV1" is another name.

### Definitions
- "(CNN; Smith 2020)", "(95% CI)" and "(hereafter NLP)" are definitions too.
- `[HR]` is in square brackets even if a link definition has that label, or a footnote's mark or
  `[@citation]` follows, unless its line can itself be read as a link definition. `[HR][]`,
  `[HR][1]`, `[HR]{.class}` and `[HR]s` are only uses.
- A term before parentheses reads through unescaped brackets, as in "poly [ADP-ribose] polymerase
  (PARP)". Before brackets, an earlier short form's brackets count as parentheses.
- In matching a term to its short form, small Greek letters are treated as numbers are: "TNF-α" has
  three letters, and "α" isn't counted as a word.
- The words in a term's own parentheses count separately, and none of them can begin the term:
  "poly(ethylene glycol) (EG)" isn't a definition.
- Words that repeat the short form aren't its term, so "RT-PCR data (RT-PCR)" is two uses.

### Headings, the abstract and lists
- A line that's all bold is the lowest level of heading, but `**Keywords: CPU**` is keywords.
- An address, `{#attributes}` or a LaTeX command doesn't keep a heading from being recognized. Code
  or a formula keeps the words before a paragraph's colon from beginning a statement.
- An abstract's heading or label with no words under it isn't an abstract. It gets the warning,
  unless a "Summary" stands in.
- The remark in "Abstract (250 words)" is read as a heading of the abstract is, even in a paragraph.
  Parentheses after "Abstract:" are a remark too, if nothing else is in the paragraph.
- The abstract keeps its subheadings. It ends at a rule, a heading of its own level or higher, or a
  heading "Introduction" that doesn't begin it. If nothing else would end it, the next heading
  does, or if it begins with a subheading, the next that's higher than that. If a bold line directly
  follows `**Abstract**`, bold lines are its subheadings.
- In looking for the word after "Abstract" or "References", code, formulas, addresses, citations and
  an abstract's remark are passed over. That word includes all that hyphens join to it.
- What's under "References", "Abbreviations" or "Keywords" is unchecked inside the abstract or a
  caption too. It ends at the next rule or heading of any level. A caption or a footnote under such
  a heading is still checked. So is a paragraph that begins "Abbreviations:" or "References:" under
  a caption in a list of legends, by rule 12, and a key inside a caption that's a heading or HTML.
- A line with only a picture, a tag or a comment doesn't part keywords from the full stop above it.

### Captions, tables and pictures
- The first word of a caption's title includes all that hyphens join to it, as in "t-SNE" and
  "omega-3". "And" may join panels' letters, and a comma, dash, full stop, colon or closing
  parenthesis may follow them.
- A caption is read before its table or image,
  even if it's printed under it, but a note that the table or image parts from its caption is read
  after them. A caption that's a heading runs to the next heading.
- A picture among a caption's sentences isn't next to the caption below. Past a key, tables or
  pictures go to the caption below only if it would otherwise have none, and a caption above that
  has taken them keeps all those that directly follow one another.
- In a list of legends, or under a caption that's a heading, a picture or table is next to its
  caption whatever else of the legend comes first. In a list, a picture with the legend's own label
  doesn't end it, but `</figcaption>` does if the legend began inside. A bold caption that ends with
  a full stop is checked as a sentence, even in capitals.

### Keys and the list of abbreviations
- For a key, a sentence ends at ".", "!" or "?", at the end of a paragraph or a table's cell, and
  before a line that begins "Abbreviations:" with a capital. The dots of "1.5", "e.g.", "vs.",
  "St. Louis", "E. coli" and "U.S. Army" don't end one, but one that ends a bare address does.
- A term's leading number doesn't keep it from making a key, as in "6MWT, 6-minute walk test".
- A key may stand in a captioned table's cell, or in a picture's text. Its label is never reported,
  even in capitals. A definition in parentheses inside an entry's term is still a definition.
- A key's paragraph doesn't part a caption from its table or picture, and both the caption and its
  table may have one after them. A picture with neither text nor caption doesn't take a key, or part
  one from the caption above.
- In the list of abbreviations, a term may wrap. A paragraph that begins `**Abbreviations**` or
  "Abbreviations." is such a list too. The words that agree with a listed term can't reach back past
  a sentence's end, a semicolon, a cell's edge, code or an address.

### Authors
- The authors' line may wrap, as may a `name:`. An item with no `name:` is named by its first line.
  `{name: Li Wei}` is an item too, and a lone author's `name:` needs no dash. YAML comments, and an
  `author:` that's under another key, name nobody.
- An apostrophe doesn't separate a name's words, so "Sean O'Brien" gives SO. "And" separates names
  in any case. `<sup>a</sup>` and `^[a note]` are superscripts too.
- A plural of an author's initials, such as "LWs", is reported, and so is "JAR-LW". An en dash joins
  as a hyphen does, except between two authors' initials. A slash doesn't, but a defined name such
  as "ML/AI" is still used, unless it's all initials.
- "Author's contributions" heads a statement too. A paragraph of the abstract in front matter can be
  a statement. `**Funding: LW paid.**` is a statement of one line, and also a heading.
- A paragraph that holds a caption's key is no statement, even if it begins "Funding:". Otherwise
  rules 1 and 14 would clash.

### Markup
- What's between `<` and `>` is a tag only if it has a quoted value, has a value for every
  attribute, or has no capitals. So the prose in "for T<Tc the DOS, and for T>Tc" is checked.
- A space of any kind ends a bare address or DOI, even one that's written `&nbsp;`. A zero-width
  one doesn't, since it's put inside long addresses to let them wrap.
- `$5`, `US$` and `($)` are money, so the prose between two of them is checked.
- A `<pre>` in a paragraph may have blank lines in it. Other HTML code and comments may if they open
  a line, or follow only tags, as in `<div><code>`.
- A link definition may wrap over as many as ten lines, and end with Pandoc's `{attributes}`.
