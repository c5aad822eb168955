# Swedish Words That Join

A drill on Swedish compound words, for newcomers who write *drak ägg* where the game should say
*drakägg*. It uses a localization team's own glossary, and marks the **split**, the **linking
letter** and the **gender** separately. It runs in the browser, with no server.

    stet run       # serves it at http://127.0.0.1:8080
    stet release   # writes the site to site/dist, to be served at the top of a host

It's written in Stet, whose pages are experimental. It has been tried only in Chromium.

## Using it

- **Drill.** A round has up to ten words. You *build* a compound from its nouns, *cut* one apart, or
  choose *en* or *ett*. Each miss is traced to a part or a habit, which comes back in other approved
  compounds until you get it right twice in a row.
- **Records** shows what's coming back, your habits, and each noun's record in each skill.
- **Glossary** is where the team enters nouns and approves compounds. It starts with a sample from a
  made-up game, which no Swedish editor has reviewed.

The glossary, its waiting terms and the records are kept in your browser. A reload ends the round,
but keeps its answers in the records. To share a glossary, export it as CSV, and have the others
import it:

    swedish,article,joining forms,english
    kung,en,kunga kungs,king
    örn,en,örn,eagle
    kungs + örn,,,golden eagle

If a piece could be two nouns, say which, as in `lag (ett lag) + kapten`. Newcomers start with the
first compound in the file. The preview lists each line that will be left out. Those include an entry
with text beyond the last heading, and a compound that may mean a noun whose row was left out. Empty
headings at the end of the first row count as no headings. A row with nothing under the headings that
are read isn't an entry, and is skipped.

## Abbreviations

Swedish joins an abbreviation with a hyphen. Tick *Joins with a hyphen* in a noun's dialog, and it has
one after its joining form whenever another part follows: *xp-bonus*, but *stridsxp*. Ticking or
unticking it respells its compounds. Only the box does that, so a form that's typed as "drak-" is
still *drak*.

- **In a file,** the optional column *hyphen* has "yes" for a ticked noun. Anything else in it leaves
  the line out. A compound may be written `xp + bonus` or `xp- + bonus`. An export has the column,
  last, only if some noun is ticked. In a file without it, every noun is unticked.
- **If a file and the glossary differ** in a noun's tick, the glossary's noun stays as it is. The
  preview says so, and lists and leaves out each of the file's compounds in which that noun has a part
  after it. Those also go if the noun's row has another fault, or neither "yes" nor nothing under
  *hyphen*. So a compound whose nouns are all in its file is never spelled otherwise than there.
- **In the drill,** the hyphen is its noun's linking letter. *xpbonus* misses that, and is traced to
  *xp* and to no habit. In a cut, the hyphen stays with the part before it. The join is named as it
  would be without the hyphen, and "Another change" is right too.
- **In a term list,** a term may have single hyphens between its letters. A new noun that's started
  from a leftover with the term's own hyphen at its end has the box ticked.

## Approving from a term list

*Import a term list*, on Glossary, takes the game's item names as whole words. The file is read and
tidied as a glossary file is. It needs the headings *swedish* and *english*, and may have *article*.

    english,swedish,article
    Dragon Shield,Draksköld,
    Iceberg Peak,Isbergstopp,en

- A term is **known** if an approved compound has its spelling and English, or if it has no reading
  and a noun has its spelling. Otherwise it's a **repeat** if a waiting term has its spelling and
  English. Capitals don't count. The rest go under **Waiting**, in the file's order.
- A **reading** spells the term as joining forms and then a noun. The file's article rules out those
  whose last noun takes the other one. Ten are shown at most, with the fewest parts first.
- A term is **Stuck** if no reading is left that the glossary would accept, **Ready** if just one is
  left and it would be accepted, and otherwise **Choose**.
- Approving a reading adds an ordinary compound. *Approve all ready* goes through the ready terms in
  order, and any that's refused stays. Undo reverses either of those, or a dismissal.
- A term with no reading shows its **leftovers**: the noun that's left after the longest beginning
  that joining forms spell, and the form that's left before the longest ending that a noun spells,
  alone or after joining forms. Neither that beginning nor that ending is empty or the whole term.
- Waiting terms outlast a reload and a replaced glossary, and aren't exported. Until it's approved,
  a term changes no entry, question, mark or record.

## The rules, and what's proved

The rules are in site/src/rules, which has no vars or views. `stet prove` checks their claims. For
all of them, it's only tested that nothing panics, that the page gives them the current glossary and
records, and that it shows and saves what they return.

**Every expected spelling comes from the glossary's joining forms.**

- Proved: a compound is spelled as forms that its nouns list and then its last noun, with a hyphen
  after each ticked noun's form, and nothing else added or dropped. A built answer passes if and only
  if it has that spelling and the last noun's article. A gap in it costs the split, and nothing else
  if the letters and any ticked noun's hyphen are right.
- Proved, in every exercise: an answer is marked if and only if it's finished, and the answer that's
  then shown spells the word that was asked.
- Only tested: tidying what was typed (capitals, outer spaces, invisible characters and a typed
  article), finding its gaps and telling them from a ticked noun's hyphen, whether a wrong letter
  costs the mark for the linking letter or for spelling, and that the form and the tick which the
  team enters are the ones that are saved.

**Every split that the glossary supports is accepted.**

- Proved: the word is cut just where the learner cut it. Linking letters that were cut out may then
  be put back on their noun, but that never alters a supported split. The split then passes if and
  only if its last piece is a noun and every other is a joining form, with its hyphen if its noun is
  ticked. An approved compound counts as a noun, and joins as its last part does. So the team's own
  split always passes, and both *bergs|topp* and *berg|stopp* do.
- Proved: the whole answer passes if and only if the glossary also bears out the article, and each
  change that the learner named, such as "Adds an s".
- Only tested: which linking letters are put back, as in *strid|s|yxa*; telling whether a noun ends
  in a vowel; and which noun gets the credit when a piece could be several.

**A wrong article counts against the last part alone.**

- Proved, from the learner's answer to the records: a wrong article adds one miss to the last part's
  gender, and every other record, of a part or a habit, ends up as it would with the right one. If
  both articles are right, they differ only in whose gender is credited. An *en or ett* question
  moves no other record at all. In an accepted split, the last part is the glossary's noun that the
  last piece spells, or the last noun of an approved compound that it spells.
- Only tested: which of those is taken, when the piece spells several.

**A miss is traced, and comes back.**

- Proved: every wrong answer is traced to something, and no right one is. Each part or habit that's
  listed under "Traced to" gets one miss in its record, and no other does. It's then *due* until it
  has been right twice in a row.
- Proved: a built answer that's marked as out of order counts neither for nor against any noun's
  spelling or form. Telling which answers are out of order is only tested, against a plain model.
- Proved: a round deals only approved compounds, and never the same spelling twice. Unless you end
  it, it goes on for ten words or until none is left.
- Proved: the next question follows up something that's due, whenever a word that's left practices
  it in one of the round's exercises, but never three times running. Of those, what needs the most
  right answers goes first. It comes back in the spelling that was missed only if no other word
  that's left will do.
- Only tested: which part or habit gets the blame or the credit, including that a swap or an *oe*
  costs one noun's spelling alone, which words practice a habit, that the team's own answer to a
  follow-up counts toward clearing the miss, that right answers to a word can clear whatever it can
  be blamed for, and the order of new words.

**An edit changes only what it's meant to.**

- Proved: adding, changing or removing an entry does just that, and keeps every other entry. A
  refused edit changes nothing. A corrected noun is replaced in each of its compounds. They keep
  their places, and keep their forms unless exactly one form was swapped for another. A compound's
  nouns are always exactly the glossary's. A file that's added to a glossary loses or changes none
  of the entries that were there.
- Only tested: that a valid correction to a noun is accepted, what Undo brings back and where it
  puts it, what counts as a triple consonant or a repeated compound, that nothing is approved while
  a part is still being typed, what an export holds, and what an import adds or leaves out, including
  that its compounds are spelled as the file has them.

**A term is approved as it's spelled, and the page never chooses between its readings.**

- Proved: each reading spells exactly its term from the glossary's nouns and their forms, and has
  the term's English and any article that the file gave. No reading is overlooked, except when the
  list of ten is full. A ready term has no other reading with that article. A term is stuck if and
  only if the glossary would accept none of its readings, shown or not. None of this says that a
  reading *means* what its term does.
- Proved: *Approve all ready* adds a compound only if it's the one reading of a waiting term, and
  loses or changes no entry. Undoing an approval removes only a compound with that term's English.
- Only tested: that the readings which are shown are the shortest and all differ, that a term whose
  one reading is acceptable is ready and gets approved in its turn, which compound Undo takes and
  where its term goes back, reading the file, which terms are known or repeats, the reasons and the
  leftovers, and that a waiting term changes no entry, question, mark or record.

**Only marked answers are recorded, and erasing waits for a yes.**

- Proved: the page records only what came from marking an answer. *Erase my records*, *Start from
  nothing* and *Restore the sample* wait for a yes. Those claims are about the calls to
  site/src/saved.stet, and rely on Stet's experimental model of a page.
- Only tested: that each answer is recorded once, that an import replaces a team's entries only if
  it's told to, what happens when something saved can't be read, and several tabs at once.

The tests also generate glossaries in which many words are spelled alike, with and without ticked
nouns. On those, they read exports back, and check cutting, the order of parts, readings, statuses,
known terms, leftovers and *Approve all ready* against plain models.

## Where the brief was silent

- A noun may have several joining forms, and each compound names its own. With none, it can only
  come last. Swapping one form for another respells the compounds that used it.
- A compound with three of one consonant in a row is refused. The team lists the shorter form, as in
  *grot* + *troll*, since the page won't drop a letter by itself.
- Nouns and their forms are letters only, so *3D* and *e-post* are refused.
- A ticked noun still needs a joining form to come before another. Unticking is refused if it would
  leave three of one consonant in a row, as in *css-stil*.
- A compound's row with anything under *hyphen*, even "yes", is left out.
- *xp bonus* misses both the split and the linking letter, as *strid yxa* does. *xp- bonus* misses
  only the split. In a built word, a ticked noun's form counts neither for nor against any habit.
  In a cut, *xp|-|bonus* passes, as *strid|s|yxa* does.
- A word with a hyphen at every join doesn't practice the habit of joining with a hyphen, and can't
  clear it or be blamed on it. A stray hyphen there, or in a ticked noun that has a part after it, is
  a slip in its part. Any other is a gap, as in *strids-xp*.
- The page never puts two hyphens in a row, and describes an answer or a term that has them without
  quoting it. English, and a glossary entry that's refused, are still shown as they were written.
- Unicode's hyphen and its non-breaking hyphen are read as "-". A dash isn't.
- A join may have more than one right name, and "Another change" is then among them. "Loses a vowel"
  also covers dropping half of a doubled consonant with it (*tim-*, from *timme*). "Adds an s" also
  covers the whole noun, one vowel and an s (*dryckes-*). Both cover swapping a vowel for an s
  (*arbets-*).
- Those names don't make *tim-* count for the habit of keeping a vowel, nor *dryckes-* for that of
  cutting before the s. So *timmeglas* and *drycke|shorn* are traced to the noun alone.
- A linking letter may be cut out by itself, as in *strid|s|yxa*, unless it's a part in its own
  right. It's put back on its noun. If the split still isn't supported, so is each longer piece
  that's all that a form adds to its whole noun, from left to right. So *dryck|es|horn* is marked and
  recorded as *dryckes|horn*, and *dryc|kes|horn* is a miss.
- A word that's being cut shows no English, so with *en lag* and *ett lag* in the glossary,
  *krigs|lag* takes either article. The team's word is shown afterward. The cut counts for the
  team's noun, and the gender for the noun that was named.
- A right cut counts only for the parts that the learner cut out. So *berg|stopp* does nothing for
  *topp*, nor *drakfjälls|rustning* for *drake*, and such a miss keeps coming back.
- "Leaves the other parts' records unchanged" means that the article makes no difference to them.
  So *en drakägg* still credits *drake* for its joining form.
- When the split is wrong, the article goes by the team's last part. So *ett be|rg|stopp* counts
  against the gender of *topp*.
- A slip in a noun's stem gets a fourth mark, for spelling, so that it isn't blamed on the link. The
  stem is what a noun and its form both begin with, or all of the last noun.
- If an answer is right but for two neighboring letters swapped within a stem, or *aa*, *ae* or *oe*
  there for *å*, *ä* or *ö*, it's traced to that noun's spelling alone, as in *drakgäg* and
  *kungsoern*. Several nouns may each have one of those two kinds of slip. With any other slip or
  mixture, the part that's blamed is a guess by the fewest changed letters, and it may be a linking
  letter that was right.
- An answer is **out of order** if it's exactly the word's nouns in another order, each whole or in
  one of its joining forms, and can't be read so in the right order. It may have gaps anywhere, and
  *av* as a word of its own between two nouns, as in *elixir av liv*. It misses the spelling mark,
  is traced to the habit "Putting the parts in the wrong order", and counts neither for nor against
  any noun's spelling or form. That holds even if it could also be a swap, as *ölö* is for *ööl*.
- The article and gaps of such an answer are marked as in any other. So *xp-strid* for *stridsxp*
  also has a stray hyphen, and *bonus-xp* for *xp-bonus* doesn't.
- Any built word practices the order, and no cut or *en or ett* does. It counts as rightly ordered
  unless it's out of order, leaves a part out or misspells more than one.
- If a misspelled answer is written apart, its gaps say which part the slip is in, so long as each
  part is at least half right.
- Enter in *Add a part* adds a part, and never approves or saves. While that field has text other
  than spaces, *Approve* is refused, and says why. So is saving in *Give to a noun*, while *Find the
  noun* has text.
- The same nouns may join in two ways only if the English differs by more than its capitals.
- Undo puts a compound back at the position that it had, with its nouns as they are now. It's refused
  if one has since been removed, or given another word or gender. It's also refused if the compound's
  form has gone, unless the noun has lost just that form and gained just one.
- A round never repeats a word, and has at most two follow-ups in a row. A part that's in no other
  compound comes back in a later round.
- Records go by a noun's word and gender, so they outlast an import. Correcting either one starts
  that noun's record afresh.
- If the saved records can't be read, they start afresh, and every screen says so until an answer has
  been recorded. The glossary is saved separately, so it isn't lost with them. The same goes for
  waiting terms, whose warning stays until a term list has been imported.
- A saved glossary or records that are damaged but still valid JSON, such as `{}`, may read as empty,
  with no warning.
- A term whose readings are all ruled out by its article still *has* readings. So it shows no
  leftovers, and a noun that's spelled like it doesn't make it known.
- A repeat's article is ignored. To correct one, dismiss the term and import it again.
- A term that becomes known has left for good, even if the entry that made it known is removed.
- A reading that the glossary would refuse counts among the ten that are shown. *Approve all ready*
  takes the ready terms on every page of the table, whatever it's filtered by.
- Undoing an approval removes the compound with its nouns as they are now. If the compound has since
  been edited, or a noun of it given another word or gender, it stays, and the page says so. Its
  term comes back unless it's known, or has been imported again.
- Only a leftover form can be given to a noun. A new noun that's started from one has that form and
  no word. The noun's dialog makes its usual suggestions, and uses none unless it's picked.
- A leftover that no noun or form could be, such as *-ägg* or *e-post-*, isn't shown. *hp-* from
  *hp-dryck* is counted apart from *hp-* from *hpdryck*.
- Giving a leftover form to a noun never ticks or unticks it, since that would respell its compounds.
  The dialog says so if the term needs the box the other way.

## Limits

- **An abbreviation that comes last gets no hyphen before it.** The page writes *kabeltv* where Swedish
  has *kabel-tv*.
- **Undoing two removals, oldest first, can swap the compounds,** and so change a newcomer's first word.
- **Undo follows a form that was replaced in two separate edits as if it had been swapped.** If you
  remove *kungsörn*, take *kungs* off *kung* and then give it *kung*, Undo brings back *kungörn*.
- **A ready term may have the wrong reading.** The sample has no *sport*, so *Bergsport* is Ready as
  *bergs* + *port* (gate). Read the rows before you press *Approve all ready*.
- **A term can be known although its meaning or article disagrees.** *Lock* (curl) is known because of
  *ett lock* (lid), and so is *en drakägg*. The preview only counts such terms.
- **A term that's known for just a moment is lost without a warning.** Restoring the sample can do that,
  and so can removing a noun, even if you undo it.
- **English that differs only in its spaces counts as another meaning,** so two questions that read
  alike may expect different linking letters.
- **Two nouns can't have the same word and gender.** A file's second *en bok* (beech) is left out, and
  its compounds are built from the first (book).
- **Two stray quotation marks in a file make one cell of the rows between them,** without a warning.
- **A compound that's respelled during a round can be asked again in that round.**
- **The search for nouns doesn't know their articles.** It finds *kung*, but not *en kung*.
- **A large glossary is slow.** With 3,000 nouns and 5,000 compounds, an import or an edit can take a
  few seconds, and a larger one takes much longer.

## Stet's parts

The page uses the starter's look, data_table, dialog, toasts, tabs, menus, combobox, uploads and
icons. It leaves out sortable, since the order of the parts is given and isn't what's drilled;
diff_view, which compares lines and words where this needs parts of a word; and shortcuts and
tooltips, since Tab and Enter reach everything, and hints are written out.
