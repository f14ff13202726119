// What a producer sets. A form shows the message after each `where`.

pub type Euros = Int where 0 <= it <= 1_000_000_000, "Enter whole euros, from 0 to 1,000,000,000."
pub type Weight = Int where 1 <= it <= 1_000, "Enter a whole weight from 1 to 1,000."
