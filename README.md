# Swedish Words That Join

This page is a drill on Swedish compound words, for newcomers who write *drak ägg* where the game
should say *drakägg*. It uses a localization team's own glossary, and marks the **split**, the
**linking letter** and the **gender** separately. It runs in the browser, with no server.

The first two sections get you started. The rest is there to look things up in:
[what's proved](#whats-proved-and-whats-only-tested), [the rules](#the-rules), [the limits](#limits)
and [the code](#the-code).

## Play a round

Run this in the project's folder, and open http://127.0.0.1:8080.

    stet run

The page starts with a sample glossary from a made-up game, which no Swedish editor has reviewed.

1. Press **Start a round**. Your first word is *dragon egg*, to be built from *en drake* and *ett ägg*.
2. Type the wrong answer `ett drake ägg`, and press **Check**. The page shows *ett drakägg*, and
   gives you these marks:

   | Mark | Result | What the page says |
   |-|-|-|
   | Split | missed | You left a space. Swedish writes the parts as one word. |
   | Linking letter | missed | “drake” loses its e: “drak-”. You wrote “drake-”. |
   | Gender | right | The article follows the last part, “ett ägg”. |

   It traces the misses to one part, "The joining form of drake", and to two habits, "Keeping a vowel
   that should go" and "Writing the parts as separate words".
3. Press **Next**. Under "Another try: The joining form of drake", you get another word that begins
   with *drak-*, such as *dragon fire*. Each miss keeps coming back until you get it right twice in
   a row.

A round has up to ten words. Besides *building* a compound from its nouns, you may be asked to *cut*
one apart, or to choose *en* or *ett*. **Records** shows what's coming back, your habits, and each
noun's record in each skill.

## Bring your team's glossary

Save this as glossary.csv. A noun's row gives its *joining forms*, which are how it's written before
another part. A row with a + approves a compound of those forms and a last noun.

    swedish,article,joining forms,english
    kung,en,kunga kungs,king
    örn,en,örn,eagle
    ägg,ett,ägg,egg
    kungs + örn,,,golden eagle
    örn + ägg,,,eagle egg

On **Glossary**, press **Import CSV** and choose the file. The preview says "The glossary will have 3
nouns and 2 compounds", and would list any line that had to be left out. Press **Import**, and the
file takes the sample's place. Newcomers start with its first compound, *golden eagle*.

You can also enter nouns and approve compounds on that screen by hand. If the game's item names are
already in a spreadsheet as whole words, press **Import a term list**, and the page proposes their
parts for you to approve. With the glossary above, it proposes *örn* + *kung* for this list:

    english,swedish,article
    Eagle King,Örnkung,en

The glossary stays in your browser. To share it, press **Export CSV**, and have the others import that.

## What's proved, and what's only tested

`stet prove` proves the claims below for every input. For all of them, it's only tested that nothing
panics, that the page gives the rules the current glossary and records, and that it shows and saves
what they return.

**Every expected spelling comes from the glossary's joining forms.**

- It's proved that a compound is spelled as forms that its nouns list and then its last noun, with a
  hyphen after each ticked noun's form, and nothing else added or dropped. A built answer passes if
  and only if it has that spelling and the last noun's article. A gap in it costs the split, and
  nothing else if the letters and any ticked noun's hyphen are right.
- It's proved that, in every exercise, an answer is marked if and only if it's finished, and the
  answer that's then shown spells the word that was asked.
- These are only tested: tidying what was typed (capitals, outer spaces, invisible characters and a
  typed article), finding its gaps and telling them from a ticked noun's hyphen, whether a wrong
  letter costs the mark for the linking letter or for spelling, and that the form and the tick which
  the team enters are the ones that are saved.

**Every split that the glossary supports is accepted.**

- It's proved that the word is cut just where the learner cut it. Linking letters that were cut out
  may then be put back on their noun, but that never alters a supported split. The split then passes
  if and only if its last piece is a noun and every other is a joining form, with its hyphen if its
  noun is ticked. An approved compound counts as a noun, and joins as its last part does. So the
  team's own split always passes, and both *bergs|topp* and *berg|stopp* do.
- It's proved that the whole answer passes if and only if the glossary also bears out the article,
  and each change that the learner named, such as "Adds an s".
- These are only tested: which linking letters are put back, as in *strid|s|yxa*; telling whether a
  noun ends in a vowel; and which noun gets the credit when a piece could be several.

**A wrong article counts against the last part alone.**

- It's proved, from the learner's answer to the records, that a wrong article adds one miss to the
  last part's gender, and every other record, of a part or a habit, ends up as it would with the
  right one. If both articles are right, they differ only in whose gender is credited. An *en or
  ett* question moves no other record at all. In an accepted split, the last part is the glossary's
  noun that the last piece spells, or the last noun of an approved compound that it spells.
- Which of those is taken, when the piece spells several, is only tested.

**A miss is traced, and comes back.**

- It's proved that every wrong answer is traced to something, and no right one is. Each part or
  habit that's listed under "Traced to" gets one miss in its record, and no other does. It's then
  *due* until it has been right twice in a row.
- It's proved that a built answer that's marked as out of order counts neither for nor against any
  noun's spelling or form. Telling which answers are out of order is only tested, against a plain
  model.
- It's proved that a round deals only approved compounds, and never the same spelling twice. Unless
  you end it, it goes on for ten words or until none is left.
- It's proved that the next question follows up something that's due, whenever a word that's left
  practices it in one of the round's exercises, but never three times running. Of those, what needs
  the most right answers goes first. It comes back in the spelling that was missed only if no other
  word that's left will do.
- These are only tested: which part or habit gets the blame or the credit, including that a swap or
  an *oe* costs one noun's spelling alone, which words practice a habit, that the team's own answer
  to a follow-up counts toward clearing the miss, that right answers to a word can clear whatever it
  can be blamed for, and the order of new words.

**An edit changes only what it's meant to.**

- It's proved that adding, changing or removing an entry does just that, and keeps every other
  entry. A refused edit changes nothing. A corrected noun is replaced in each of its compounds. They
  keep their places, and keep their forms unless exactly one form was swapped for another. A
  compound's nouns are always exactly the glossary's. A file that's added to a glossary loses or
  changes none of the entries that were there.
- These are only tested: that a valid correction to a noun is accepted, what Undo brings back and
  where it puts it, what counts as a triple consonant or a repeated compound, that nothing is
  approved while a part is still being typed, what an export holds, and what an import adds or
  leaves out, including that its compounds are spelled as the file has them.

**A term is approved as it's spelled, and the page never chooses between its readings.**

- It's proved that each reading spells exactly its term from the glossary's nouns and their forms,
  and has the term's English and any article that the file gave. No reading is overlooked, except
  when the list of ten is full. A ready term has no other reading with that article. A term is stuck
  if and only if the glossary would accept none of its readings, shown or not. None of this says
  that a reading *means* what its term does.
- It's proved that *Approve all ready* adds a compound only if it's the one reading of a waiting
  term, and loses or changes no entry. Undoing an approval removes only a compound with that term's
  English.
- These are only tested: that the readings which are shown are the shortest and all differ, that a
  term whose one reading is acceptable is ready and gets approved in its turn, which compound Undo
  takes and where its term goes back, reading the file, which terms are known or repeats, the
  reasons and the leftovers, and that a waiting term changes no entry, question, mark or record.

**Only marked answers are recorded, and erasing waits for a yes.**

- It's proved that the page records only what came from marking an answer. *Erase my records*,
  *Start from nothing* and *Restore the sample* wait for a yes. Those claims are about the calls to
  site/src/saved.stet, and rely on Stet's experimental model of a page.
- These are only tested: that each answer is recorded once, that an import replaces a team's entries
  only if it's told to, what happens when something saved can't be read, and several tabs at once.

The tests also generate glossaries in which many words are spelled alike, with and without ticked
nouns. On those, they read exports back, and check cutting, the order of parts, readings, statuses,
known terms, leftovers and *Approve all ready* against plain models.

## The rules

SPEC.md is the owner's brief. These rules add to it, and to what's said above.

### Nouns and compounds

- Nouns and their forms are letters only, so *3D* and *e-post* are refused.
- A noun may have several joining forms, and each compound names its own. A noun with none can only
  come last, even if it joins with a hyphen.
- Swedish joins an abbreviation with a hyphen. A noun is **ticked** if *Joins with a hyphen* is ticked
  in its dialog. It then has a hyphen after its form whenever another part follows, as in *xp-bonus*
  but not *stridsxp*. Only the box does that, so a form that's typed as "drak-" is still *drak*.
- Ticking or unticking a noun respells its compounds. Swapping one form for another respells those
  that used it.
- A compound with three of one consonant in a row is refused, and so is unticking a noun if that would
  leave three, as in *css-stil*. The page won't drop a letter by itself, so the team lists the shorter
  form, as in *grot* + *troll*.
- The same nouns may join in two ways only if the English differs by more than its capitals.
- While *Add a part* or *Find the noun* has text other than spaces, its dialog refuses to save, and
  says why. Enter in *Add a part* adds a part, and never approves or saves.
- Undo puts a removed compound back at the position that it had, with its nouns as they are now. It's
  refused if one has since been removed, or given another word or gender. It's also refused if the
  compound's form has gone, unless the noun has lost just that form and gained just one.
- Unicode's hyphen and its non-breaking hyphen are read as "-", but a dash isn't. The page never puts
  two hyphens in a row, and describes an answer or a term that has them without quoting it. English,
  and a glossary entry that's refused, are still shown as they were written.

### Building a word

- A slip in a noun's stem gets a fourth mark, for spelling, so that it isn't blamed on the link. The
  stem is what a noun and its form both begin with, or all of the last noun.
- If an answer is right but for two neighboring letters swapped within a stem, or *aa*, *ae* or *oe*
  there for *å*, *ä* or *ö*, it's traced to that noun's spelling alone, as in *drakgäg* and
  *kungsoern*. Several nouns may each have one of those two kinds of slip.
- If a misspelled answer is written apart, its gaps say which part the slip is in, so long as each part
  is at least half right. With any other slip or mixture, the part that's blamed is a guess by the
  fewest changed letters, and it may be a linking letter that was right.
- A ticked noun's hyphen is its linking letter, and its form counts neither for nor against any habit.
  So *xpbonus* misses the linking letter, and is traced to *xp* alone. *xp bonus* misses the split
  too, as *strid yxa* does, and *xp- bonus* misses only the split.
- A stray hyphen is a gap, as in *strids-xp*. But it's a slip in its part if that's a ticked noun with a
  part after it, or if the word has a hyphen at every join. Such a word doesn't practice the habit of
  joining with a hyphen, and can't clear it or be blamed on it.
- An answer is **out of order** if it's exactly the word's nouns in another order, each whole or in one
  of its joining forms, and can't be read so in the right order. It may have gaps anywhere, and *av*
  as a word of its own between two nouns, as in *elixir av liv*. That holds even if it could also be a
  swap, as *ölö* is for *ööl*.
- Such an answer misses the spelling mark, is traced to the habit "Putting the parts in the wrong
  order", and counts neither for nor against any noun's spelling or form. Its article and gaps are
  marked as in any other. So *xp-strid* for *stridsxp* also has a stray hyphen, and *bonus-xp* for
  *xp-bonus* doesn't.
- Any built word practices the order, and no cut or *en or ett* does. It counts as rightly ordered
  unless it's out of order, leaves a part out or misspells more than one.

### Cutting a word

- Linking letters, and a ticked noun's hyphen, stay with the part before them. One may be cut out by
  itself, as in *strid|s|yxa* and *xp|-|bonus*, and is put back on its noun unless it's a part in its
  own right. If the split still isn't supported, so is each longer piece that's all that a form adds
  to its whole noun, from left to right. So *dryck|es|horn* is marked and recorded as *dryckes|horn*,
  and *dryc|kes|horn* is a miss.
- A join may have more than one right name, and "Another change" is then among them. "Loses a vowel"
  also covers dropping half of a doubled consonant with it (*tim-*, from *timme*). "Adds an s" also
  covers the whole noun, one vowel and an s (*dryckes-*). Both cover swapping a vowel for an s
  (*arbets-*). A ticked noun's join is named as it would be without the hyphen, or as another change.
- Those names don't make *tim-* count for the habit of keeping a vowel, nor *dryckes-* for that of
  cutting before the s. So *timmeglas* and *drycke|shorn* are traced to the noun alone.
- A right cut counts only for the parts that the learner cut out. So *berg|stopp* does nothing for
  *topp*, nor *drakfjälls|rustning* for *drake*, and such a miss keeps coming back.

### The article

- The article makes no difference to the records of any part but the last. So *en drakägg* still
  credits *drake* for its joining form.
- A word that's being cut shows no English, so with *en lag* and *ett lag* in the glossary,
  *krigs|lag* takes either article. The team's word is shown afterward. The cut counts for the team's
  noun, and the gender for the noun that was named.
- When the split is wrong, the article goes by the team's last part. So *ett be|rg|stopp* counts
  against the gender of *topp*.

### Rounds, records and saving

- A miss comes back in other approved compounds. A round never repeats a word, and has at most two
  follow-ups in a row. A part that's in no other compound comes back in a later round.
- Records go by a noun's word and gender, so they outlast an import. Correcting either one starts that
  noun's record afresh, without a warning.
- The glossary, the waiting terms and the records are saved separately in the browser, so losing one
  doesn't lose another. A reload ends the round, but keeps its answers in the records.
- Saved records or waiting terms that can't be read start afresh. Every screen says so, until an answer
  has been recorded or a term list imported, respectively. A saved glossary or records that are damaged
  but still valid JSON, such as `{}`, may read as empty, with no warning.

### Files

- A glossary file and a term list are read and tidied alike, and the preview lists each line that will
  be left out. That includes an entry with text beyond the last heading. Empty headings at the end of
  the first row count as no headings. A row with nothing under the headings that are read isn't an
  entry, and is skipped.
- If a compound's piece could be two nouns, the row says which, as in `lag (ett lag) + kapten`. A
  compound that may mean a noun whose row was left out is left out too.
- A glossary file's optional column *hyphen* has "yes" for a ticked noun. Anything else there leaves
  the line out, as does even "yes" on a compound's row. Without the column, every noun is unticked. An
  export has it, last, only if some noun is ticked. A compound may be written `xp + bonus` or
  `xp- + bonus`.
- If a file and the glossary differ in a noun's tick, the glossary's noun stays as it is. The preview
  says so, and lists and leaves out each of the file's compounds in which that noun has a part after
  it. Those also go if the noun's row has another fault, or neither "yes" nor nothing under *hyphen*.
  So a compound whose nouns are all in its file is never spelled otherwise than there.

### Waiting terms

- A term list needs the headings *swedish* and *english*, and may have *article*. A term may have single
  hyphens between its letters.
- A **reading** spells a term as joining forms and then a noun. The file's article rules out those whose
  last noun takes the other one, but the term still counts as *having* a reading. Ten are shown at
  most, with the fewest parts first, and one that the glossary would refuse counts among them.
- A term is **known** if an approved compound has its spelling and English, or if it has no reading and
  a noun has its spelling. Otherwise it's a **repeat** if a waiting term has its spelling and English.
  Capitals don't count. The rest go under **Waiting**, in the file's order.
- A repeat's article is ignored. To correct one, dismiss the term and import it again.
- Waiting terms outlast a reload and a replaced glossary, and aren't exported. But one that becomes
  known has left for good, even if the entry that made it known is removed. Until it's approved, a term
  changes no entry, question, mark or record.
- A term is **Stuck** if no reading is left that the glossary would accept, **Ready** if just one is
  left and it would be accepted, and otherwise **Choose**.
- Approving a reading adds an ordinary compound. *Approve all ready* goes in order through the ready
  terms on every page of the table, whatever it's filtered by, and any that's refused stays.
- Undo reverses either of those, or a dismissal. It removes an approved compound with its nouns as they
  are now. If the compound has since been edited, or a noun of it given another word or gender, it
  stays, and the page says so. Its term comes back unless it's known, or has been imported again.

### Leftovers

- A term with no reading shows its **leftovers**. One is the noun that's left after the longest
  beginning that joining forms spell. The other is the form that's left before the longest ending that
  a noun spells, alone or after joining forms. Neither that beginning nor that ending is empty or the
  whole term.
- A leftover that no noun or form could be, such as *-ägg* or *e-post-*, isn't shown. *hp-* from
  *hp-dryck* is counted apart from *hp-* from *hpdryck*.
- A new noun that's started from a leftover form has that form and no word, and is ticked if the form
  ends in the term's own hyphen. The noun's dialog makes its usual suggestions, and uses none unless
  it's picked.
- Only a leftover form can be given to a noun. That never ticks or unticks the noun, since that would
  respell its compounds. The dialog says so if the term needs the box the other way.

## Limits

- **An abbreviation that comes last gets no hyphen before it.** The page writes *kabeltv* where Swedish
  has *kabel-tv*.
- **Undoing two removals, oldest first, can swap the compounds,** and so change a newcomer's first word.
- **Undo follows a form that was replaced in two separate edits as if it had been swapped.** If you
  remove *kungsörn*, take *kungs* off *kung* and then give it *kung*, Undo brings back *kungörn*.
- **A ready term may have the wrong reading.** The sample has no *sport*, so *Bergsport* is Ready as
  *bergs* + *port* (gate). Read the rows before you press *Approve all ready*.
- **A term can be known although its meaning or article disagrees.** *Lock* (curl) is known because of
  *ett lock* (lid), and so is *en drakägg*. The preview only counts such terms.
- **A term that's known for just a moment is lost without a warning.** Restoring the sample can do that,
  and so can removing a noun, even if you undo it.
- **English that differs only in its spaces counts as another meaning,** so two questions that read
  alike may expect different linking letters.
- **Two nouns can't have the same word and gender.** A file's second *en bok* (beech) is left out, and
  its compounds are built from the first (book).
- **Two stray quotation marks in a file make one cell of the rows between them,** without a warning.
- **A compound that's respelled during a round can be asked again in that round.**
- **The search for nouns doesn't know their articles.** It finds *kung*, but not *en kung*.
- **A large glossary is slow.** With 3,000 nouns and 5,000 compounds, an import or an edit can take
  seconds, and a larger glossary takes much longer.

## The code

The page is written in Stet, whose pages are experimental, and it has been tried only in Chromium.
`stet test` runs the tests, and `stet release` writes the site to site/dist, to be served at the top of
a host.

The rules and their claims are in site/src/rules, which has no vars or views. The three screens are in
drill, records and editor beside it, and site/src/saved.stet keeps what's saved. The tests share their
words in rules/words.tests, and their steps in visits.tests.

The page uses the starter's look, data_table, dialog, toasts, tabs, menus, combobox, uploads and
icons. It leaves out sortable, since the order of the parts is given and isn't what's drilled;
diff_view, which compares lines and words where this needs parts of a word; and shortcuts and
tooltips, since Tab and Enter reach everything, and hints are written out.
