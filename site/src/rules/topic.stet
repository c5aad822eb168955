// What a learner has records for. Every miss is traced to one of these.
import json { Json }
import ./noun { NounId }

pub table Skill | label: Str {
  split         | "Split"
  link          | "Linking letter"
  gender        | "Gender"
  spelling      | "Spelling"
}

pub Skill is Json

// The skills that a round is scored in. Spelling is for the misses that shouldn't be blamed on one
// of these: a slip in a noun's stem, a part that's left out, and parts in the wrong order.
pub const main_skills: List<Skill> = [:split, :link, :gender]

pub table Habit | label: Str                             | cure: Str {
  spaces        | "Writing the parts as separate words"  | "English leaves a space. Swedish closes it."
  hyphens       | "Joining the parts with a hyphen"      | "Ordinary nouns join without one."
  missing_s     | "Leaving out the linking s"            | "Learn the s along with the noun."
  extra_s       | "Adding an s that doesn't belong"      | "Many nouns join without one."
  kept_vowel    | "Keeping a vowel that should go"       | "A final a or e often drops or changes."
  stray_s       | "Cutting before the linking s"         | "The s stays with the part before it."
  wrong_order   | "Putting the parts in the wrong order" | "The thing itself comes last."
}

pub Habit is Json

pub type Topic = part(noun: NounId, skill: Skill) | habit(Habit)
pub Topic is Json

pub fn Topic.is_gender(self) -> Bool { self is :part(_, :gender) }
