// How a giver describes a thing. A form shows the message that follows each `where`.

pub type Title = Text
  where not it.is_blank() and it.char_count() <= 80, "Say what it is, in up to 80 characters."

pub type Description = Text
  where it.char_count() <= 2_000, "Keep the description to 2,000 characters."

pub type Area = Text where it.char_count() <= 60, "Keep this to 60 characters."

pub table Category | label: Str {
  furniture        | "Furniture"
  kitchen          | "Kitchen"
  kids             | "Kids"
  clothes          | "Clothes"
  books            | "Books & music"
  electronics      | "Electronics"
  garden           | "Garden & tools"
  sports           | "Bikes & sports"
  other            | "Other"
}

pub table Condition | label: Str {
  like_new          | "Like new"
  good              | "Good condition"
  worn              | "Well loved"
  needs_repair      | "Needs repair"
}

// Every neighbor sees all of this, so `area` is a landmark and never the pickup address.
pub data Item {
  title: Title,
  description: Description = "",
  category: Category = :other,
  condition: Condition = :good,
  area: Area = "",
}

// All that a giver can change about what neighbors see. A decision about a post is made on this.
pub data Listing { item: Item, photo_version: Text? = none }
