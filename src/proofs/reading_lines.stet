// Lines that are written out are read back as the same lines.
import ../format { Line, spaces }
import ../layout { line_text, written }

pub spec fn has_no_line_break(text: [u8]) -> Bool {
  every byte in text { byte is not '\n' | '\r' }
}

pub spec fn is_trimmed(text: [u8]) -> Bool {
  text.size == 0 or not (spaces.has(text[0]) or spaces.has(text[text.size - 1]))
}

// Says whether a line is one that could have been read.
pub spec fn is_writable(line: Line) -> Bool {
  match line {
    :blank => true
    :comment(text) => text.size > 0 and text[0] == '#' and has_no_line_break(text)
    :field(name, value) =>
      format.is_field_name(name) and is_trimmed(value) and has_no_line_break(value)
    :continuation(text) => text.size > 0
      and spaces.has(text[0])
      and has_no_line_break(text)
      and any byte in text { not spaces.has(byte) }
    :unreadable => false
  }
}

proof fn lines_have_no_breaks(text: [u8]) {
  require every at, byte in text { byte != '\r' or text.get(at + 1) == '\n' }
  decreases text.size
  claim every line in text.line_list() { has_no_line_break(line) }

  end = text.find_or_end('\n')
  if end < text.size { lines_have_no_breaks(text[end + 1..]) }
}

pub proof fn lines_are_writable(text: [u8]) {
  require format.is_well_encoded(text)
  claim every line in format.read_lines(text) { line is :unreadable or is_writable(line) }

  body = format.without_byte_order_mark(text)
  lines_have_no_breaks(body)
}

proof fn line_reads_back(line: Line) {
  require is_writable(line)
  claim format.read_line(line_text(line)) == line
  claim has_no_line_break(line_text(line)) and (line_text(line) + "\n")[0] < 128
}

proof fn cut_into_lines(lines: [Line]) {
  require every line in lines { is_writable(line) }
  decreases lines.size
  claim written(lines).line_list().map(format.read_line) == lines
  claim not written(lines).has('\r') and not written(lines).starts_with("\u{feff}")

  if lines.size > 0 {
    line_reads_back(lines[0])
    cut_into_lines(lines[1..])
    first = line_text(lines[0])
    prove written(lines) == first + "\n" + written(lines[1..])

    // So the first line is cut off whole, and the others are left.
    prove written(lines).line_list() == [first] + written(lines[1..]).line_list()
  }
}

pub proof fn lines_read_back(lines: [Line]) {
  require every line in lines { is_writable(line) }
  claim format.read_lines(written(lines)) == lines and not written(lines).has('\r')

  cut_into_lines(lines)
}
