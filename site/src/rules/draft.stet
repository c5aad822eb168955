// An answer that the learner is still working on.
import ./building { mark_building }
import ./compound { Change, Compound, letters_of }
import ./cutting { Cutting, cutting_ignores_article, mark_cutting }
import ./glossary { Glossary }
import ./noun { Gender, shown_leading, tidy }
import ./progress { Progress }
import ./question { Question }
import ./splits { attach_linking_letters, can_end_as, can_lead_by, cut_at, has_last_part, supports }
import ./topic { Topic }
import ./verdict { Verdict, differ_only_in_article }

// `changes` goes by a piece's letters, so moving a cut never leaves a choice on the wrong piece.
pub data Draft {
  typed: Text = "",
  cuts: List<Int> = [],
  changes: Map<Text, Change> = Map(),
  article: Gender? = none,
}

pub data Unfinished { hint: Text }

// Typing "ett " chooses that article, so that a whole answer can be given from the keyboard.
pub fn Draft.write(edit self, typed: Str, asked: Compound) {
  @typed = typed
  spaced = typed.replace("\u{a0}", " ")
  (first_word, some(rest)) = spaced.trim_start().cut(' ') else return
  article = Gender.from_name(tidy(first_word)) else return
  if may_be_first_part(article.name, tidy(rest), asked) { return }
  @article = article
  @typed = rest
}

// "en" is also a noun, so "en bär" for "enbär" has to stay as it was written. It's only known to be
// the article once the noun has been begun again, as in "en enbuske".
fn may_be_first_part(word: Str, rest: Str, asked: Compound) -> Bool {
  first = asked.links[0]
  begins_again = rest.starts_with(word) and not asked.pieces()[1..].join("").starts_with(rest)
  (first.form == word or first.noun.word == word) and not begins_again
}

pub fn Draft.toggle_cut(edit self, cut: Int) {
  claim every at: Int { @cuts.has(at) == ((old @cuts).has(at) != (at == cut)) }

  if @cuts.has(cut) { @cuts.retain(other => other != cut) } else { @cuts.push(cut) }
}

pub fn Draft.pieces(self, glossary: Glossary, asked: Compound) -> List<Text> {
  claim letters_of(result) == asked.letters()

  // Cuts that make a supported split are marked just as they were made.
  claim if cut_at(asked.spelling(), @cuts) returns made and supports(glossary, made) {
    result == made
  }

  attach_linking_letters(glossary, cut_at(asked.spelling(), @cuts))
}

// An unfinished answer isn't marked, so an early Enter costs nothing.
pub fn Draft.mark(self, glossary: Glossary, question: Question) -> Verdict fails Unfinished {
  claim if succeeds { @article == result.article }
  claim if succeeds and question.exercise != :cut { result.reading == question.compound }

  // The reading that's shown always spells the word that was asked.
  claim if succeeds { result.reading.letters() == question.compound.letters() }

  // A built word passes if it has the glossary's spelling, and its last part's article.
  spec has_its_article = @article == question.compound.last.gender
  claim if question.exercise == :build and tidy(@typed) returns written {
    succeeds == (not written.is_empty() and @article is not none)
      and if succeeds {
        result.is_right() == (written.bytes == question.compound.letters() and has_its_article)
          and if mark_building(question.compound, written) returns found {
            result.findings == found
          }
      }
  }

  // In "en or ett", nothing is marked but the article.
  claim if question.exercise == :article {
    succeeds == (@article is not none)
      and if succeeds {
        result.findings.is_empty() and result.is_right() == has_its_article
      }
  }

  // A split passes if the glossary supports it, whatever else is wrong in the answer.
  claim if question.exercise == :cut and @pieces(glossary, question.compound) returns pieces {
    succeeds == @covers(pieces)
      and if succeeds {
        result.mark(:split) == (if supports(glossary, pieces) { :right } else { :missed })
          and result.is_right() == (supports(glossary, pieces) and @describes(glossary, pieces))
      }
  }

  // A cut word's article goes by the learner's last piece, or by the team's if the split is wrong.
  claim if succeeds
      and question.exercise == :cut
      and @pieces(glossary, question.compound) returns pieces {
    last = pieces[pieces.size - 1]
    if supports(glossary, pieces) {
      has_last_part(glossary, last, result.reading.last)
        and result.has_right_article() == can_end_as(glossary, last, result.article)
    } else {
      result.reading == question.compound
    }
  }

  asked = question.compound
  match question.exercise {
    :build => {
      written = tidy(@typed)
      if written.is_empty() { fail Unfinished { hint: "Write the Swedish name first." } }
      Verdict {
        reading: asked,
        findings: mark_building(asked, written),
        article: @chosen_article(),
      }
    }
    :cut => mark_cutting(glossary, asked, @cutting(@pieces(glossary, asked)))
    :article => Verdict { reading: asked, findings: [], article: @chosen_article() }
  }
}

// Whether there's a cut, a change for each piece but the last, and an article.
pub spec fn Draft.covers(self, pieces: [Text]) -> Bool {
  pieces.size >= 2
    and @article is not none
    and every i in 0..pieces.size - 1 { @changes.has(pieces[i]) }
}

// Whether the glossary bears out each of those changes, and the article.
pub spec fn Draft.describes(self, glossary: Glossary, pieces: [Text]) -> Bool {
  (pieces.last() is some(last)
      and @article is some(article)
      and can_end_as(glossary, last, article))
    and every i in 0..pieces.size - 1 {
      @changes.get(pieces[i]) is some(change) and can_lead_by(glossary, pieces[i], change)
    }
}

fn Draft.cutting(self, pieces: [Text]) -> Cutting fails Unfinished {
  claim succeeds == @covers(pieces)
  claim if succeeds {
    result.pieces == pieces
      and @article == result.article
      and every i, change in result.changes { @changes.get(pieces[i]) == change }
  }

  if pieces.size < 2 {
    fail Unfinished { hint: "Make a cut first, by pressing between two letters." }
  }

  changes = pieces[..pieces.size - 1].map(piece => {
    @changes.get(piece)
      else fail Unfinished { hint: "Say how the noun changed to become “{shown_leading(piece)}”." }
  })

  Cutting { pieces, changes, article: @chosen_article() }
}

fn Draft.chosen_article(self) -> Gender fails Unfinished {
  @article else fail Unfinished { hint: "Choose en or ett." }
}

// Nothing calls this. It marks and records one answer with each article, and states that the only
// records that differ are for the last part's gender. If either article is wrong, that's one
// record.
pub fn article_counts_for_last_part_alone(
  draft: Draft,
  glossary: Glossary,
  question: Question,
  before: Progress,
  topic: Topic,
) -> Bool fails Unfinished {
  claim fails or result

  en = Draft { ..draft, article: Gender.en }.mark(glossary, question)
  ett = Draft { ..draft, article: Gender.ett }.mark(glossary, question)
  proof marking_ignores_article(
    Draft { ..draft, article: Gender.en },
    Draft { ..draft, article: Gender.ett },
    glossary,
    question,
  )
  prove differ_only_in_article(en, ett)
  prove en.reading.letters() == ett.reading.letters()
  var with_en = copy before, with_ett = copy before
  with_en.add(en)
  with_ett.add(ett)
  is_last_gender =
    topic == :part(en.reading.last.id(), :gender) or topic == :part(ett.reading.last.id(), :gender)
  (is_last_gender or with_en.record(topic) == with_ett.record(topic))
    and (en.reading.last == ett.reading.last
      or (en.has_right_article() and ett.has_right_article()))
}

proof fn marking_ignores_article(a: Draft, b: Draft, glossary: Glossary, question: Question) {
  require a.typed == b.typed and a.cuts == b.cuts and identical(a.changes, b.changes)
  claim if a.mark(glossary, question) returns one and b.mark(glossary, question) returns other {
    differ_only_in_article(one, other)
  }

  if a.pieces(glossary, question.compound) returns pieces
      and b.pieces(glossary, question.compound) returns same {
    prove pieces == same
    if a.cutting(pieces) returns one and b.cutting(same) returns other {
      cutting_ignores_article(glossary, question.compound, one, other)
    }
  }
}
