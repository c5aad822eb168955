import ../rules/topic { Skill, Topic }

table aspect(skill: Skill) -> Str {
  :split    => "The edges of"
  :link     => "The joining form of"
  :gender   => "The gender of"
  :spelling => "The spelling of"
}

// This leaves out the noun's article and forms, since it's also shown above an open question.
pub view TopicName(topic: Topic) {
  <span class="topic">
    match topic {
      :part(noun, skill) => {
        "{aspect(skill)} "
        <b lang="sv">{noun.word}</b>
      }
      :habit(habit) => "{habit.label}"
    }
  </span>
}
