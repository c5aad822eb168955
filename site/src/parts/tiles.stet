// Words drawn as jigsaw pieces, whose color is their gender.
import ../rules/compound { Compound, Link }
import ../rules/noun { Gender, Noun }

// The nouns before they're joined. Their genders can be hidden while a question is open.
pub view LooseTiles(nouns: [Noun], shows_genders: Bool = true) {
  <div class="tiles loose">
    for i, noun in nouns key i {
      <div class="part">
        <span
          class="tile"
          class.en={shows_genders and noun.gender == :en}
          class.ett={shows_genders and noun.gender == :ett}
          lang="sv"
        >
          if shows_genders { <small>"{noun.gender.name} "</small> }
          {noun.word}
        </span>
        <span class="meaning">{noun.english}</span>
      </div>
    }
  </div>
}

pub view JoinedTiles(compound: Compound) {
  <div class="tiles joined" lang="sv">
    <span class="article {compound.gender().name}">"{compound.gender().name} "</span>
    for i, link in compound.links key i {
      <span class="tile {link.noun.gender.name}"><Form link={link}/></span>
    }
    <span class="tile {compound.gender().name}">{compound.last.word}</span>
  </div>
}

// The same colors, at the size of the text around it.
pub view JoinedWord(compound: Compound) {
  <span class="joined-word" lang="sv">
    <i class={compound.gender().name}>"{compound.gender().name} "</i>
    for i, link in compound.links key i {
      <span class={link.noun.gender.name}><Form link={link}/></span>
    }
    <span class={compound.gender().name}>{compound.last.word}</span>
  </span>
}

pub view NounTag(gender: Gender, word: Str) {
  <span class="noun-tag {gender.name}" lang="sv"><small>"{gender.name} "</small>{word}</span>
}

// A joining form, with the letters that it adds to its noun marked.
view Form(link: Link) {
  added = link.piece().trim_prefix(link.stem())

  {link.stem()}
  if not added.is_empty() { <mark>{added}</mark> }
}
