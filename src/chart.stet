// What's on a chart, and the changes that a correction can make to it.

pub const max_name_size = 32
pub const max_description_size = 200
pub const max_references = 8

// The name of a chart, or of a feature within its chart.
pub type Name = Text where is_name(it)
pub type Description = Text where is_description(it)

pub type Degrees = Decimal(6)
pub type Latitude = Degrees where -90 <= it <= 90
pub type Longitude = Degrees where -180 <= it <= 180
pub data Position { latitude: Latitude, longitude: Longitude }

// A feature depends on those that it refers to, as a light does on the buoy that carries it.
pub data Feature { position: Position, description: Description, references: List<Name> }

pub type Action =
  | add(Feature)
  | move(Position)
  | alter(Description)
  | remove
  | replace(Feature)  // The office can't publish this. It comes only from folding.

pub data Change { feature: Name, action: Action }

// A published change, along with the feature as it was just before, if it was on the chart.
pub data Correction { change: Change, before: Feature? }

// Returns what becomes of a feature. Here, none is one that isn't on the chart.
pub fn Action.applied_to(self, take before: Feature?) -> Feature? {
  match self {
    :add(feature) | :replace(feature) => feature
    :move(position) => Feature { ..try before, position }
    :alter(description) => Feature { ..try before, description }
    :remove => none
  }
}

fn is_name(text: Str) -> Bool {
  1 <= text.size <= max_name_size
    and text[0] != '-'
    and text.bytes.all(byte => byte.is_letter() or byte.is_digit() or byte is '-' | '_' | '.')
}

// Descriptions are passed on to ships, so one mustn't be able to pass for a line of its own.
fn is_description(text: Str) -> Bool {
  1 <= text.size <= max_description_size and not text.chars.any(char => char.is_unsafe_to_print())
}
