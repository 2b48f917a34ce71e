// An engagement is one audit, and the people who are on it.

pub type Title = Text where 1 <= it.char_count() <= 200

pub type Role = auditor | client

// `people` has each person's role, by their member id.
pub data Engagement { name: Title, creator: Text, people: Map<Text, Role> }

pub fn Engagement.new(name: Title, creator: Str) -> Engagement {
  var people = Map<Text, Role>()
  people[creator] = :auditor
  Engagement { name, creator, people }
}

pub fn Engagement.has_auditor(self) -> Bool { @people.any((_, role) => role is :auditor) }

pub fn Engagement.is_auditor(self, member: Str) -> Bool { @people.get(member) is some(:auditor) }
