// What the whole team knows about a broadcaster. A form shows the message after each `where`.
import json { Json }

// Every screen works the fees out afresh, which takes much longer as the list grows.
pub const max_broadcasters = 200

// A broadcaster's size. Stet has a type of its own called Size.
pub table Band | label: Str {
  small        | "Small"
  medium       | "Medium"
  large        | "Large"
  major        | "Major"
}

pub type Name = Text
  where not it.is_blank() and it.char_count() <= 60, "Enter a name of up to 60 characters."

pub data Broadcaster { name: Name, country: Name, band: Band, liaison_id: Text? }

// The page reads and sets all of this record, so it must never get a field that's confidential.
pub Broadcaster is Json
