# Reviews

## 2027-01-08, at dea9c44

Three bugs were found, none of them in marking. All were seen in the built page, in Chromium.

### What was tried

- 1,650 random built and cut answers, with and without ticked nouns, against a separate model of the
  marks, the part that's blamed and the number of misses recorded. None differed.
- Odd files: padded and doubled headings, tabs, stray quotes, blank lines and English that looks like
  a formula. Each export read back the same.
- Two tabs, full storage, saved data cut short, double clicks, editing during a round, cutting on a
  phone's screen, and replacing a glossary and importing its export again.
- Size. With 3,000 nouns, 5,000 compounds and 5,000 terms, the glossary's import takes 3 seconds and
  each later edit up to 2. With 4,000 nouns and 14,000 compounds, the import takes 18 seconds.

### Bugs, worst first

**1. Text beyond the last heading is dropped without a word if the heading row ends in a separator.**
A spreadsheet writes the heading row that way whenever another row is longer. Import this:

    swedish,article,joining forms,english,
    xp,en,xp,experience points,yes
    kung,en,kunga,kungs,king
    bonus,en,bonus,bonus,
    xp + bonus,,,XP bonus,

- Right: lines 2, 3 and 5 are listed and left out, as they are without the first line's last comma.
  README.md says that the preview lists "a row with text beyond the last heading".
- Seen: the preview says "3 nouns and 1 compound", and lists nothing. *kung* has lost the form
  *kungs-*, and its English is "kungs". *xp* is unticked, so the approved compound is *xpbonus*.
- A term list does the same. Under `swedish,english,` the row `Draksköld,Shield, Dragon` waits as
  "Shield", with no warning.

**2. A file's *xp-bonus* is approved as *xpbonus* if the glossary already has *xp* unticked.** Nouns
that were saved before the box existed are all unticked, so this can happen when a colleague ticks
one and shares the file. With *en xp* (form *xp*, unticked) in the glossary, add this:

    swedish,article,joining forms,english,hyphen
    xp,en,xp,experience points,yes
    bonus,en,bonus,bonus,
    xp- + bonus,,,XP bonus,

- Right: line 4 is listed and left out with line 2. README.md says so of "a compound that may mean a
  noun whose row was left out", and nobody has approved the spelling *xpbonus*.
- Seen: the preview lists only "Line 2: The glossary already has “en xp”", which reads as a harmless
  repeat, and *en xpbonus* is approved. Building *XP bonus* as "en xp-bonus" then misses the split,
  with "These parts join without a hyphen", and is traced to the hyphen habit.

**3. Undoing two removals can swap the compounds.** In the sample, remove *drakägg* and then
*stridsyxa*. Press Undo for *drakägg*, and then for *stridsyxa*.

- Right: the order is as it was. README.md says "Undo puts a compound back in its place".
- Seen: the export has `strids + yxa` before `drak + ägg`, and a newcomer's first word is *battle
  axe* and not *dragon egg*.

### For the owner to decide

Each of these was seen too. README.md allows it, but it could hurt a user.

- **Should a look at the sample lose waiting terms?** With *Drakägg* and *Sköld* waiting on a team's
  own glossary, export it, *Restore the sample*, and import the export. Both terms are gone for
  good, since the sample made them known. The question that's asked first doesn't mention terms.
- **Should a term be known when its article or meaning disagrees?** On the sample, `Lock,Curl,en`
  counts as known because of *ett lock* (lid), and `Drakägg,Dragon Egg,en` despite its wrong
  article. The preview gives only a count, so the team never sees either.
- **Is one reading enough for *Approve all ready*?** The sample has no *sport*, so `Bergsport,Mountain
  Sport` is Ready as *bergs* + *port* (gate). Only someone who reads its row would notice.
- **Should damaged data that's valid JSON get a warning?** A saved glossary or records of `{}` open
  as empty, with none. Data that's cut short does get one.
- **Should correcting a noun's word or gender keep its records?** Miss the joining form of *drake*,
  and then change its gender. That miss is no longer coming back, and nothing says so.
- **Is a respelled compound a new word?** Answer *XP bonus*, tick *xp*, and go on with the round. It
  can ask *XP bonus* again.
