part of lines

// A file's encoding can be checked a line at a time.
proof fn encoding_by_lines(text: [u8]) {
  spec end = text.find_or_end('\n')
  claim format.is_well_encoded(text)
    == (is_utf8(text[..end])
      and (if text[..end].find('\r') is some(at) { text[at..].starts_with("\r\n") } else { true })
      and (end == text.size or format.is_well_encoded(text[end + 1..])))

  if end < text.size {
    prove is_utf8(text) == (is_utf8(text[..end]) and is_utf8(text[end + 1..]))
  }
}
