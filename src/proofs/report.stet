// The lemmas for the proof that every line reaches the page.
part of report

proof fn join_has_parts(parts: [[u8]], separator: [u8]) {
  claim every part in parts { parts.join(separator).contains(part) }
  decreases parts.size

  if parts.last() is some(last) {
    whole = parts.join(separator)
    earlier = parts[..parts.size - 1]
    join_has_parts(earlier, separator)
    prove appears_at(whole, last, whole.size - last.size)
    prove appears_at(whole, earlier.join(separator), 0)
  }
}

proof fn contains_is_transitive(whole: [u8], part: [u8], piece: [u8]) {
  claim if whole.contains(part) and part.contains(piece) { whole.contains(piece) }

  prove every i in 0..=whole.size {
    every j in 0..=part.size {
      if appears_at(whole, part, i) and appears_at(part, piece, j) {
        appears_at(whole, piece, i + j)
      }
    }
  }
}

proof fn part_shows(page: [u8], part: [u8], lines: [Text]) {
  about shows(page, lines), shows(part, lines)
  claim if page.contains(part) and shows(part, lines) { shows(page, lines) }

  prove every line in lines {
    if printed_line(line) returns _ and page.contains(part) and part.contains(printed_line(line)) {
      page.contains(printed_line(line))
    }
  } by {
    contains_is_transitive(page, part, printed_line(line))
  }
}
