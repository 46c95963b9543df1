// Lemmas about lines of text.
part of report

spec fn joined(lines: [[u8]]) -> [u8] { lines.flat_map(line => line + ['\n']) }

proof fn chars_are_code_points(text: Str) {
  decreases text.size
  claim utf8_chars(text) == text.chars.remaining().map(c => Int(c))

  if text.size > 0 { chars_are_code_points(text[utf8_width(text[0])..]) }
}

spec fn is_made_of(page: [u8], lines: [[u8]]) -> Bool {
  page == joined(lines) and every line in lines { not line.has('\n') }
}

proof fn splits_into_lines(page: [u8], lines: [[u8]]) {
  require is_made_of(page, lines)
  decreases lines.size
  claim page.parts('\n') == lines + [[]]

  if lines.first() is some(first) {
    splits_into_lines(joined(lines[1..]), lines[1..])
    prove page == first + ['\n'] + joined(lines[1..])
  }
}

proof fn lists_every_name(plan: Plan) {
  claim has_line_for_each(lines_for(plan), names_in(plan))

  if plan.outcome is :isolated(shutdown) {
    prove has_line_for_each(shutdown_listings(shutdown), names_in_shutdown(shutdown))
  }
}
