// Which country lane is meant, and how that's written in a save, an address or a field.

pub table Grade | title: Str | slots: Size {
  gentle        | "Gentle"   | 6
  middling      | "Middling" | 8
  stiff         | "Stiff"    | 10
}

pub const last_number = 999

pub type LaneNumber = Int where 1 <= it <= last_number

pub data Lane { grade: Grade, number: LaneNumber }

// Progress is saved under this name.
pub fn Lane.name(self) -> Text { "{@grade.title} Lane {@number}" }

pub fn Lane.named(name: Str) -> Lane? {
  (title, number) = name.cut_text(" Lane ")
  Lane {
    grade: try Grade.all.first_where(it => it.title == title),
    number: try number_in(try number),
  }
}

// This is how an address names the lane, as in "stiff-42".
pub fn Lane.slug(self) -> Text { "{@grade.name}-{@number}" }

pub fn Lane.from_slug(slug: Str) -> Lane? {
  (grade, number) = slug.cut('-')
  Lane { grade: try Grade.from_name(grade), number: try number_in(try number) }
}

pub fn number_in(text: Str) -> LaneNumber? { LaneNumber.of(try text.trim().parse_digits(10)) }
