// Why no name's label can be taken for another's.
part of labels

proof fn an_ascii_byte_is_a_char(text: Str, at: Int) {
  require 0 <= at < text.size, text[at] < 128
  claim utf8_chars(text).has(Int(text[at]))

  utf8_chars_cut(text, at)
}

pub proof fn different_names_are_printed_differently(a: Str, b: Str) {
  claim if a != b { label(a) != label(b) }
}
