# Notes

## Open questions
- **Is it a conflict when the abstract and the main text give one abbreviation different terms?**
  The spec says that each is read on its own, so it isn't reported. Only definitions in the same
  section are compared.
- **Do a table's cells belong to its caption or to the main text?** The spec only names captions. A
  caption usually defines what its table uses, so the cells are read with the caption. A table
  with no caption is main text.
- **Is an abbreviation that a caption defines and doesn't repeat "never used again"?** It's
  reported, though the picture itself may use it. The author can list it as known.

## Rules that must always hold
A section is the main text, the abstract or one caption.

1. If I use an abbreviation before I define it, or never define it, I'm told on which lines.
2. If I define an abbreviation in conflicting ways, or never use it again, I'm told on which lines.
3. An abbreviation that I define once, and use only afterward, raises no complaint.
4. A definition or a use in one section never counts toward another.
5. Plurals and possessives are the same abbreviation.
6. Code and link addresses never trigger a finding.
7. A term that I've listed as known is never reported.
