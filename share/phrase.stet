// The sentences in which a builder tells their partner a number. The chat's buttons write them, and
// the partner's notebook reads them back.
import ./terms { Landmark, UnitCount, UnitName }

pub type Subject = tip | reading(Landmark)

fn Subject.opening(self) -> Text {
  match self {
    :tip => "My tip is at "
    :reading(landmark) => "I make the {landmark.name} "
  }
}

// As in "My tip is at 35 oars."
pub fn Subject.sentence(self, unit_name: UnitName, height: Int) -> Text {
  "{@opening()}{unit_name.amount(height)}."
}

// The height that a message gives, if it's word for word this subject's sentence, in that unit.
pub fn Subject.height_in(self, unit_name: UnitName, text: Str) -> UnitCount? {
  claim if result is some(height) { text == @sentence(unit_name, height) }

  (digits, _) = (try text.strip_prefix(@opening())).cut(' ')
  height = try UnitCount.of(try digits.replace(",", "").to_int())
  if text == @sentence(unit_name, height) { height } else { none }
}
