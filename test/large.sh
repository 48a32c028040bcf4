#!/bin/sh
# Runs manuscripts far longer than any book through the built program, $PROGRAM. Work that grew with
# the square of the input would run into the time limit.
set -eu

copies() {
  awk -v text="$1" 'BEGIN { for (i = 0; i < 200000; i++) printf "%s", text }'
}

# Checks 200,000 copies of each text and then one undefined use, which has to be the only finding.
# The file front_matter comes first.
check_copies() {
  cp front_matter in
  for text in "$@"; do copies "$text"; done >> in
  printf '\n\nGPU\n' >> in
  echo "in:$(awk 'END { print NR }' in): main text: GPU is used but never defined" > expected
  code=0
  timeout 40 "$PROGRAM" in > out || code=$?
  [ "$code" = 1 ] || { echo "$1: expected exit code 1, but got $code"; exit 1; }
  diff expected out
}

: > front_matter
check_copies 'Machine learning (ML) and `API`, [ML](x.org/API).\n'
check_copies 'Figure 1. Machine learning (ML), ML.\n\n![ML](x)\n\n'
check_copies 'Poly(ethylene glycol) (PEG), alanine aminotransferase (ALT), PEG, ALT.\n'
check_copies 'So.\nKeywords: ![ML](x) CPU\n'
check_copies '- a list item\n'
check_copies '$$\n'
check_copies '[a]( <a b=" $ ![ a.'
check_copies '- ' 'a' '\n'
check_copies '![' 'a\n' '](x)'
check_copies '<figcaption>' 'a\n' '</figcaption>'
check_copies '# Figures\n' 'S1 Fig. So.\n\nSo.\n\n![a](x)\n\n' 'So ![a](x).\n\n' '# End\n'
check_copies 'Table 1. So.\n\n' '| a |\n|-|\n\n' '![a](x)\n' '\nFigure 1. So.\n\n'
check_copies '## Table 1\n' 'So.\n\n' '| a |\n|-|\n\nSo.\n\n' '# End\n'
check_copies '# Summary (a)\nSo.\n' '# Introduction\n'
check_copies 'Abstract (' ')' ': so'
check_copies 'http://x.org/&a;&'
check_copies 'Hazard ratio [HR], confidence interval \\[CI\\], HR, CI.\n'
check_copies '[OK, ' 'a' '] '
check_copies 'Table 1. ML.\n\n| EKG |\n|-|\n\nAbbreviations: EKG, so; ML, machine learning.\n\n'
check_copies 'Figure 1. ML ' '; ML, machine learning\n' '. Note: OK, ' 'so '
check_copies 'So methane (CH4), CH4.\n' '# Abbreviations\n' 'CH4: methane\n' '- EKG: so\n' '# End\n'
check_copies 'methane (CH4) and so (CH4)\n' '# Abbreviations\n' 'CH4: methane\n' '# End\n'

{ printf -- '---\nauthor:\n'; copies '- name: Li Wei^1,2^\n  at: Gene P. Unit\n'; echo ---; } > front_matter
check_copies 'Funding: LW paid.\n\n' '# Contributors\n' 'LW wrote it (LW/LW).\n' '# End\n'
{ printf -- '---\nauthor: ['; copies '"Li Wei", {name: A. Roe^[a]}, '; printf ']\n---\n'; } > front_matter
check_copies 'Funding: LW and AR paid.\n'
