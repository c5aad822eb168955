# Reviews

## 2027-01-08, at dea9c44

Three bugs were found, none of them in marking. All were seen in the built page, in Chromium.

### What was tried

- 1,650 random built and cut answers, with and without ticked nouns, against a separate model of the
  marks, the part that's blamed and the number of misses recorded. None differed.
- Odd files: padded and doubled headings, tabs, stray quotes, blank lines and English that looks like
  a formula. Each export read back the same.
- Two tabs, full storage, saved data cut short, double clicks, editing during a round, cutting on a
  phone's screen, and replacing a glossary and importing its export again.
- Size. With 3,000 nouns, 5,000 compounds and 5,000 terms, the glossary's import takes 3 seconds and
  each later edit up to 2. With 4,000 nouns and 14,000 compounds, the import takes 18 seconds.

### Bugs, worst first

**1. Text beyond the last heading is dropped without a word if the heading row ends in a separator.**
A spreadsheet writes the heading row that way whenever another row is longer. Import this:

    swedish,article,joining forms,english,
    xp,en,xp,experience points,yes
    kung,en,kunga,kungs,king
    bonus,en,bonus,bonus,
    xp + bonus,,,XP bonus,

- Right: lines 2, 3 and 5 are listed and left out, as they are without the first line's last comma.
  README.md says that the preview lists "a row with text beyond the last heading".
- Seen: the preview says "3 nouns and 1 compound", and lists nothing. *kung* has lost the form
  *kungs-*, and its English is "kungs". *xp* is unticked, so the approved compound is *xpbonus*.
- A term list does the same. Under `swedish,english,` the row `Draksköld,Shield, Dragon` waits as
  "Shield", with no warning.

**2. A file's *xp-bonus* is approved as *xpbonus* if the glossary already has *xp* unticked.** Nouns
that were saved before the box existed are all unticked, so this can happen when a colleague ticks
one and shares the file. With *en xp* (form *xp*, unticked) in the glossary, add this:

    swedish,article,joining forms,english,hyphen
    xp,en,xp,experience points,yes
    bonus,en,bonus,bonus,
    xp- + bonus,,,XP bonus,

- Right: line 4 is listed and left out with line 2. README.md says so of "a compound that may mean a
  noun whose row was left out", and nobody has approved the spelling *xpbonus*.
- Seen: the preview lists only "Line 2: The glossary already has “en xp”", which reads as a harmless
  repeat, and *en xpbonus* is approved. Building *XP bonus* as "en xp-bonus" then misses the split,
  with "These parts join without a hyphen", and is traced to the hyphen habit.

**3. Undoing two removals can swap the compounds.** In the sample, remove *drakägg* and then
*stridsyxa*. Press Undo for *drakägg*, and then for *stridsyxa*.

- Right: the order is as it was. README.md says "Undo puts a compound back in its place".
- Seen: the export has `strids + yxa` before `drak + ägg`, and a newcomer's first word is *battle
  axe* and not *dragon egg*.

### For the owner to decide

Each of these was seen too. README.md allows it, but it could hurt a user.

- **Should a look at the sample lose waiting terms?** With *Drakägg* and *Sköld* waiting on a team's
  own glossary, export it, *Restore the sample*, and import the export. Both terms are gone for
  good, since the sample made them known. The question that's asked first doesn't mention terms.
- **Should a term be known when its article or meaning disagrees?** On the sample, `Lock,Curl,en`
  counts as known because of *ett lock* (lid), and `Drakägg,Dragon Egg,en` despite its wrong
  article. The preview gives only a count, so the team never sees either.
- **Is one reading enough for *Approve all ready*?** The sample has no *sport*, so `Bergsport,Mountain
  Sport` is Ready as *bergs* + *port* (gate). Only someone who reads its row would notice.
- **Should damaged data that's valid JSON get a warning?** A saved glossary or records of `{}` open
  as empty, with none. Data that's cut short does get one.
- **Should correcting a noun's word or gender keep its records?** Miss the joining form of *drake*,
  and then change its gender. That miss is no longer coming back, and nothing says so.
- **Is a respelled compound a new word?** Answer *XP bonus*, tick *xp*, and go on with the round. It
  can ask *XP bonus* again.

## 2027-01-08, second review, at 4eba1ae

Two more bugs were found, one of them in marking. Both were seen in the built page, in Chromium. No
code has changed since the first review, so its three bugs are still open.

### What was tried

- Typing slips: every swap of two neighboring letters in a noun's stem, in each word of the sample,
  and *ae* or *oe* for *ä* or *ö* in a few. That found bug 1.
- The page from before the hyphen ticket (8244fb7) beside this one, over the same 60 random rounds
  on the sample. Every screen's text and the export matched. A glossary, waiting terms and records
  that the old page had saved opened unchanged.
- A learner who misses often and then answers as the team would, on the sample and on a glossary
  with ticked, repeated, one-letter and look-alike nouns. Every miss came back and was cleared.
- The keyboard: Enter in the dialogs, which found bug 2, and Enter held on Remove, Approve and
  Dismiss. Also dead keys, composed input, odd spaces, pasting, and *en* as a first part.
- Files in Windows-1252 and UTF-16, with lone CRs, cut short inside quotes, and two joined end to
  end. Each was read rightly, or refused with a reason.
- Blocked storage, Back with a dialog open, searching and paging the tables, and cutting 33 letters
  on a screen 320 pixels wide.
- With 3,000 nouns, approving 8,000 terms at once and undoing that take under 3 seconds each.

### Bugs, worst first

**1. A typing slip at the start of a noun is blamed on the linking letter of the noun before it.**
On the sample, with no records, press *Build* and answer *dragon egg* with `ett drakgäg`.

- Right: only the spelling of *ägg* is missed. The learner wrote *drak-* correctly, and README.md
  says "A slip in a noun's stem gets a fourth mark, for spelling, so that it isn't blamed on the
  link". `stridsyax` for *stridsyxa* is marked that way.
- Seen: the linking letter is missed too, with "You wrote “drakg-”" and "You wrote “äg” for “ägg”".
  The miss is traced to the joining form of *drake*, and the next question drills that.
- Swapping the last noun's first two letters costs the linking letter in 90 of the sample's 96 words,
  as in `stridsxya`, `guldymnt` and `skattiksta`. So does that swap in a middle noun, as in
  `spökkseppsvrak`, and so does writing *oe* for *ö* in `kungsoern` or `havsoern`.
- It can blame a habit too. With *trä* + *ask*, `en träsak` is also traced to "Adding an s that
  doesn't belong".

**2. Enter on a part that isn't found approves the compound without that part.** On the sample, press
*Add a compound*, and give the English "iron shield handle". Under *Add a part*, type `järn`, `sköld`
and `handtag`, with Enter after each. The sample has no *handtag*, and a mistyped noun does the same.

- Right: the dialog stays open and nothing is approved. Enter in that field is how a part is added,
  the field says "The glossary has no such noun", and nobody pressed *Approve*.
- Seen: the dialog closes, and the glossary has *en järnsköld* as "iron shield handle", with the
  wrong spelling and gender for that name. The only sign is the usual "Approved “en järnsköld”",
  which has no Undo.

### For the owner to decide

Each of these was seen too.

- **Should a cell that runs over several lines get a warning?** Two stray quotation marks make valid
  CSV that swallows the rows between them. This list previews as "1 term will wait", with nothing
  left out. *Draksköld* is then Ready, with all the rest as its English. A glossary file does the same.

      swedish,english
      Draksköld,"Old Shield
      Järnsköld,Iron Shield
      Guldsköld,Gold Shield 12"

- **Should English that differs only in its spaces count as another meaning?** The sample has
  *bergstopp*, mountain peak. `Bergtopp,Mountain Peak` with a no-break space is Ready, and *Approve
  all ready* adds it. Two questions that read alike then expect different linking letters. A doubled
  space does the same.
- **Should undoing a noun's removal bring back the terms that it cost?** With the nouns *is*, *berg*
  and *isberg*, the term *Isberg* waits. Remove *is*, and press Undo. The term is gone for good, since
  it was known for that moment, and nothing says so.
- **Are two separate edits a swap of forms?** Remove *kungsörn*. Take *kungs* off *kung* and save,
  and then add the form *kung* and save. Undo brings back *kungörn*, which nobody approved, with no
  message. README.md says that Undo is refused if the form "could only be guessed".
- **Can a glossary have two nouns with one word and gender?** A file with *en bok* (book), *en bok*
  (beech) and `bok + skog` lists the second noun as already there, and *beech forest* is then drilled
  as book + forest. This is close to the first review's bug 2.
- **Should the nouns' search know the article?** The table shows "en kung", but searching for that
  finds nothing.
