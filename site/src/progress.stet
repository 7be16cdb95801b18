// What the browser remembers between visits.
import json { Json }

pub data Visit { letters: Text = "", printed: List<Text> = [], is_won: Bool = false }
pub Visit is Json

// Streets go by their names here, so that new ones can be put anywhere in the town.
pub data Progress { street: Text = "", visits: Map<Text, Visit> = Map() }
pub Progress is Json

pub fn Progress.visit(self, street: Str) -> Visit { @visits.get(street) else Visit {} }

pub fn Progress.keep_letters(edit self, street: Str, letters: Str) {
  @visits.get_or_insert(street, Visit {}).letters = letters
}

pub fn Progress.record_drive(edit self, street: Str, printed: [Text], is_in_bloom: Bool) {
  edit visit = @visits.get_or_insert(street, Visit {})
  visit.printed = printed
  if is_in_bloom { visit.is_won = true }
}
