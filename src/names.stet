// What may be the name of a captain, a boat and an account. This isn't a `where` on their types,
// since names that an earlier release saved have to go on working.
import calls
import unicode

// Refuses the call, at the form's field, unless the name is proper.
pub fn check(name: Str, field: Str) {
  claim succeeds == is_proper(name)

  if not is_proper(name) {
    fail calls.invalid("A name needs at least one letter or digit.", field: field)
  }
}

pub fn check_boat(name: Str, field: Str) {
  claim succeeds == (is_proper(name) and not has_direction_override(name))

  check(name, field)
  if has_direction_override(name) {
    fail calls.invalid(
      "This name has a hidden character that can reverse its letters. Clear it and type it again.",
      field: field,
    )
  }
}

pub fn is_proper(name: Str) -> Bool { name.chars.any(is_letter_or_digit) }

// These make a browser draw the letters after them in the other order.
pub fn has_direction_override(name: Str) -> Bool {
  name.chars.any(char => char is '\u{202d}' | '\u{202e}')
}

// Unicode counts the tatweel as a letter, and a few blanks too, such as these two hieroglyphs.
pub fn is_letter_or_digit(char: Char) -> Bool {
  (unicode.is_letter(char) or unicode.is_digit(char))
    and not unicode.is_default_ignorable(char)
    and char is not 'ـ' | '\u{13441}' | '\u{13442}'
}
