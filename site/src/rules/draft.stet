// An answer that the learner is still working on.
import ./building { mark_building }
import ./compound { Change, Compound, letters_of }
import ./cutting { Cutting, mark_cutting }
import ./glossary { Glossary }
import ./noun { Gender, tidy }
import ./question { Question }
import ./splits { attach_linking_letters, cut_at }
import ./verdict { Verdict }

// `changes` goes by a piece's letters, so moving a cut never leaves a choice on the wrong piece.
pub data Draft {
  typed: Text = "",
  cuts: List<Int> = [],
  changes: Map<Text, Change> = Map(),
  article: Gender? = none,
}

pub data Unfinished { hint: Text }

// Typing "ett " chooses that article, so that a whole answer can be given from the keyboard. But
// "en" is also a noun, so "en bär" for "enbär" has to stay as it was written.
pub fn Draft.write(edit self, typed: Str, asked: Compound) {
  @typed = typed
  (first_word, some(rest)) = typed.trim_start().cut(' ') else return
  article = Gender.from_name(tidy(first_word)) else return
  if asked.links[0].form == article.name { return }
  @article = article
  @typed = rest
}

pub fn Draft.toggle_cut(edit self, cut: Int) {
  if @cuts.has(cut) { @cuts.retain(other => other != cut) } else { @cuts.push(cut) }
}

pub fn Draft.pieces(self, glossary: Glossary, asked: Compound) -> List<Text> {
  claim letters_of(result) == asked.letters()

  attach_linking_letters(glossary, cut_at(asked.spelling(), @cuts))
}

// An unfinished answer isn't marked, so an early Enter costs nothing.
pub fn Draft.mark(self, glossary: Glossary, question: Question) -> Verdict fails Unfinished {
  claim if succeeds { @article == result.article }
  claim if succeeds and question.exercise != :cut { result.reading == question.compound }

  // The reading that's shown always spells the word that was asked.
  claim if succeeds { result.reading.letters() == question.compound.letters() }

  asked = question.compound
  match question.exercise {
    :build => {
      written = tidy(@typed)
      if written.is_empty() { fail Unfinished { hint: "Write the Swedish name first." } }
      Verdict {
        reading: asked,
        findings: mark_building(asked, written),
        article: @chosen_article(),
      }
    }
    :cut => mark_cutting(glossary, asked, @cutting(@pieces(glossary, asked)))
    :article => Verdict { reading: asked, findings: [], article: @chosen_article() }
  }
}

fn Draft.cutting(self, pieces: [Text]) -> Cutting fails Unfinished {
  if pieces.size < 2 {
    fail Unfinished { hint: "Make a cut first, by pressing between two letters." }
  }

  changes = pieces[..pieces.size - 1].map(piece => {
    @changes.get(piece)
      else fail Unfinished { hint: "Say how the noun changed to become “{piece}-”." }
  })

  Cutting { pieces, changes, article: @chosen_article() }
}

fn Draft.chosen_article(self) -> Gender fails Unfinished {
  @article else fail Unfinished { hint: "Choose en or ett." }
}
