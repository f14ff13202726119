// When two names, or two countries, are the same.
import unicode

// Case, spaces at the ends and how an accent was typed don't count, and any run of spaces is one.
pub fn key(name: Str) -> Text { unicode.words(unicode.name_key(name)).join(" ") }
