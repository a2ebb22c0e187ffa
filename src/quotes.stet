// Finds the fields that a file quotes, as ${S:Build-Depends} quotes the first stanza's
// Build-Depends.
import ./format
import ./stanzas { Field, Stanza }

const opening = "$\{S:"

// The names are in lower case. Only those that a dependency list could have are looked for.
pub fn quoted_names(all_stanzas: [Stanza]) -> Set<List<u8>> {
  claim every name: [u8] {
    if format.could_name_a_list(name) {
      result.has(format.lower_case(name))
        == any stanza in all_stanzas { stanza.meaning().quotes(name) }
    }
  }

  var names = Set<List<u8>>()
  for stanza in all_stanzas {
    spec above = names
    for at, field in stanza.fields {
      invariant every name: [u8] {
        if format.could_name_a_list(name) {
          names.has(format.lower_case(name))
            == (above.has(format.lower_case(name))
              or any each in stanza.fields[..at] { each.meaning().quotes(name) })
        }
      }

      add_from_field(edit names, field)
    }
  }

  names
}

fn add_from_field(edit names: Set<List<u8>>, field: Field) {
  claim every name: [u8] {
    if format.could_name_a_list(name) {
      names.has(format.lower_case(name))
        == ((old names).has(format.lower_case(name)) or field.meaning().quotes(name))
    }
  }

  add_from_line(edit names, field.value)
  for extra in field.rest {
    if extra is :continuation(text) { add_from_line(edit names, text) }
  }
}

const name_bytes = ascii_set_where(c => c.is_letter() or c == '-')

fn add_from_line(edit names: Set<List<u8>>, text: [u8]) {
  claim every name: [u8] {
    if format.could_name_a_list(name) {
      names.has(format.lower_case(name))
        == ((old names).has(format.lower_case(name)) or format.has_quote(text, name))
    }
  }

  if not text.contains(opening) { return }
  for at in 0..text.size {
    if name_quoted_by(text[at..]) is some(name) { names.add(name) }
  }
}

// Returns none unless the text starts with a quote.
fn name_quoted_by(text: [u8]) -> List<u8>? {
  claim every name: [u8] {
    if format.could_name_a_list(name) {
      (result == format.lower_case(name)) == format.starts_with_quote(text, name)
    }
  }

  rest = try text.strip_prefix(opening)
  end = rest.skip(0, name_bytes)
  if rest.get(end) == '}' { rest[..end].lower_ascii() } else { none }
}
