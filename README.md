# Swedish Words That Join

A drill on Swedish compound words, for newcomers who write *drak ägg* where the game should say
*drakägg*. It uses a localization team's own glossary, and marks the **split**, the **linking
letter** and the **gender** separately. It runs in the browser, with no server.

    stet run       # serves it at http://127.0.0.1:8080
    stet release   # writes the site to site/dist, to be served at the top of a host

It's written in Stet, whose pages are experimental. It has been tried only in Chromium.

## Using it

- **Drill.** A round has up to ten words. You *build* a compound from its nouns, *cut* one apart, or
  choose *en* or *ett*. Each miss is traced to a part or a habit, which comes back in other approved
  compounds until you get it right twice in a row.
- **Records** shows what's coming back, your habits, and each noun's record in each skill.
- **Glossary** is where the team enters nouns and approves compounds. It starts with a sample from a
  made-up game, which no Swedish editor has reviewed.

The glossary and the records are kept in your browser. A reload ends the round, but keeps its
answers in the records. To share a glossary, export it as CSV, and have the others import it:

    swedish,article,joining forms,english
    kung,en,kunga kungs,king
    örn,en,örn,eagle
    kungs + örn,,,golden eagle

If a piece could be two nouns, say which, as in `lag (ett lag) + kapten`. Newcomers start with the
first compound in the file.

## The rules, and what's proved

The rules are in site/src/rules, which has no vars or views. `stet prove` checks their claims.

**Every expected spelling comes from the glossary's joining forms.** It's proved that a compound is
spelled as forms that its nouns list and then its last noun, with nothing added or dropped, and that
after any edit its nouns are still exactly the glossary's. It's proved that only approved compounds
are dealt, and that a built word passes if and only if it has that spelling. Tidying what was typed
(capitals, outer spaces and invisible characters) is only tested.

**Every split that the glossary supports is accepted.** It's proved that a list of pieces passes if
and only if each is a joining form, and the last is a noun. An approved compound counts as a noun,
and joins as its last part does. So *bergs|topp* and *berg|stopp* both pass. Turning presses into
that list of pieces is only tested.

**A wrong article counts against the last part alone.** It's proved that when a marked answer is
recorded, a wrong article adds one miss to the last part's gender, and that every other record, of a
part or a habit, ends up the same whichever article was chosen. Which noun is taken for the last
part of a cut word, when several end its last piece, is only tested.

**A miss is traced, and comes back.** It's proved that every wrong answer is traced to something, and
no right one is. It's proved that, of the compounds on offer, a follow-up picks one that has the
missed part, and picks the word that was missed only if no other will do. Which part or habit gets
the blame, which compounds are on offer, and when a follow-up comes are only tested.

Everything else is only tested: the CSV file, the effects of an edit, saving, and all that's drawn.

## Where the brief was silent

- An answer with a wrong article still counts for what else it shows. In *en drakägg*, *drake* gets
  the same credit for its joining form as it would have with *ett*.
- A noun may have several joining forms, and each compound names its own. With none, it can only
  come last. Swapping one form for another respells the compounds that used it.
- A compound with three of one consonant in a row is refused. The team lists the shorter form, as in
  *grot* + *troll*, since the page won't drop a letter by itself.
- Entries are letters only, so there are no hyphenated compounds such as *tv-spel*.
- A linking letter may be cut out by itself, as in *strid|s|yxa*.
- A slip in a noun's stem gets a fourth mark, for spelling, so that it isn't blamed on the link.
- A round never repeats a word, and has at most two follow-ups in a row. A part that's in no other
  compound comes back in a later round.
- Records go by a noun's word and gender, so they outlast an import. Correcting either one starts
  that noun's record afresh.

## Stet's parts

The page uses the starter's look, data_table, dialog, toasts, tabs, menus, combobox, uploads and
icons. It leaves out sortable, since the order of the parts is given and isn't what's drilled;
diff_view, which compares lines and words where this needs parts of a word; and shortcuts and
tooltips, since Tab and Enter reach everything, and hints are written out.
