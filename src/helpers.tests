import ./source { Mistake, Section }

pub fn mistake_of<T>(attempt: fn() -> T fails Mistake) -> Text {
  _ = attempt() catch mistake { return mistake.message }
  "no mistake"
}

// The first section of a file named f.
pub fn section_of(text: Str) -> Section { source.sections("f", text)[0] }
