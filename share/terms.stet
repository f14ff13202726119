// What a producer sets. A form shows the message after each `where`.
import json { Json }
import ./broadcaster { Band, Name }

pub type Euros = Int where 0 <= it <= 1_000_000_000, "Enter whole euros, from 0 to 1,000,000,000."
pub type Weight = Int where 1 <= it <= 1_000, "Enter a whole weight from 1 to 1,000."

pub data Weights { small: Weight = 1, medium: Weight = 2, large: Weight = 4, major: Weight = 8 }

pub fn Weights.for_band(self, band: Band) -> Weight {
  match band {
    :small => @small
    :medium => @medium
    :large => @large
    :major => @major
  }
}

pub data Terms { title: Name = "Song contest", cost: Euros = 0, weights: Weights = Weights {} }

// The page reads and sets all of this record, so it must never get a field that's the server's own.
pub Terms is Json
pub Weights is Json
