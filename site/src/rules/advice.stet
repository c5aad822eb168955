// Puts a verdict into words.
import ./compound { Compound, Link }
import ./noun { shown_leading }
import ./topic { Skill }
import ./verdict { Finding, Verdict }

pub fn explain(verdict: Verdict, skill: Skill) -> Text {
  if skill == :gender { return explain_article(verdict) }
  misses = verdict.findings
    .filter(finding => finding.skill() == skill)
    .filter_map(finding => explain_miss(finding, verdict.reading))
  if not misses.is_empty() { return misses.join(" ") }
  if verdict.mark(skill) == :unmarked { return "This can't be marked until the parts are right." }
  if skill == :link { return verdict.reading.links.map(explain_link).join(" ") }
  if verdict.findings.any(finding => finding is :one_word | :unspaced) {
    return "You wrote it as one word."
  }

  "It comes apart as {verdict.reading.pieces().join(" + ")}."
}

fn explain_miss(finding: Finding, reading: Compound) -> Text? {
  match finding {
    :spaced => "You left a space. Swedish writes the parts as one word."
    :hyphenated if reading.spelling().has('-') => "You put a hyphen where this word has none."
    :hyphenated => "These parts join without a hyphen."
    :misordered => {
      nouns = reading.nouns().map(noun => "“{noun.word}”")
      "The parts are in the wrong order. Swedish has {nouns.join(", then ")}."
    }
    :misspelled(_, written) | :mislinked(_, written) if written.contains("--") =>
      "You wrote two hyphens in a row."
    :misspelled(noun, "") => "“{noun.word}” is missing."
    :misspelled(noun, written) => "You wrote “{written}” for “{noun.word}”."
    :mislinked(link, written)
      if link.noun.forms.any(form => form + link.noun.joiner() == written) => "“{shown_leading(written)}” is a form of “{link.noun.word}” too, but this word uses “{shown_leading(link.form)}”."
    :mislinked(link, written) if link.noun.joins_with_hyphen =>
      "{explain_link(link)} You wrote “{written}”."
    :mislinked(link, written) => "{explain_link(link)} You wrote “{shown_leading(written)}”."
    :miscut(noun) => "You missed the edges of “{noun.word}” ({noun.english})."
    :s_strayed(link) => "The s belongs to “{shown_leading(link.form)}”, so the cut comes after it."
    :change_misnamed(link) => explain_link(link)
    :one_word | :unspaced | :ordered | :spelled(_) | :linked(_) => none
    :cut_out(_) | :s_kept | :change_named(_) => none
  }
}

fn explain_link(link: Link) -> Text {
  word = link.noun.word
  form = shown_leading(link.form)
  ending = if link.noun.joins_with_hyphen { " It joins with a hyphen." } else { "" }
  match link.change_to_explain() {
    :stays if link.noun.joins_with_hyphen => "“{word}” joins with a hyphen: “{form}”."
    :stays => "“{word}” joins as it is."
    :adds_s => "“{word}” adds an s: “{form}”.{ending}"
    :loses_vowel => "“{word}” loses its {word.trim_prefix(link.form)}: “{form}”.{ending}"
    :other => "“{word}” becomes “{form}”.{ending}"
  }
}

fn explain_article(verdict: Verdict) -> Text {
  rule = "The article follows the last part, “{verdict.reading.last.name()}”."
  first = verdict.reading.links[0].noun
  if verdict.has_right_article() or first.gender != verdict.article { return rule }
  "{rule} “{first.name()}” has no say."
}
