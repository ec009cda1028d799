// How names and failures are printed, in a report and in a diagnosis.
part proofs/labels

import json
import ./network { Network }

// Quotes a name that could be read as two names, or as the report's own words.
pub fn label(name: Str) -> Text {
  // It's the name itself, with nothing that separates the report's parts, or its JSON string.
  claim (result == name and is_one_word(result))
    or (json.is_one_quoted_string(result) and json.text_at(result, 0) == name.bytes)

  prove every at, byte in name.bytes {
    if byte < 128 { utf8_chars(name).has(Int(byte)) }
  } by {
    an_ascii_byte_is_a_char(name, at)
  }

  if name.char_list().any(is_separator) { json.quote(name) } else { name }
}

fn is_separator(char: Char) -> Bool { char.is_space() or char is ',' | ':' | '"' }

spec fn is_one_word(text: [u8]) -> Bool {
  every byte in text { byte is not (' ' | ',' | ':' | '"') }
}

fn failure_label(network: Network, failure: Size) -> Text {
  claim if failure < network.links.size { result == label(network.links[failure].name) }

  // Whatever a link is named, its failure is never printed as no failure.
  claim (result == "no failure") == (failure == network.links.size)

  if failure == network.links.size { "no failure" } else { label(network.links[failure].name) }
}

// A row's failures, as they follow the report's arrow or a diagnosis's `table:`.
pub fn row_suspects(network: Network, failures: [Size]) -> Text {
  claim result
    == (if failures.size > 1 { "ambiguous: " } else { "" })
      + failures.map(failure => failure_label(network, failure)).join(", ")

  warning = if failures.size > 1 { "ambiguous: " } else { "" }
  names = failures.map(failure => failure_label(network, failure))
  "{warning}{names.join(", ")}"
}
