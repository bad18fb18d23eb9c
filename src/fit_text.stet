// Carries the claims of `fit` from the grid of cells out to the text that's read and written.
part of fit

// The text that's written has only the target's characters, and line endings.
pub proof fn fitted_text_is_showable(art: Picture, target: Target, glossary: Glossary) {
  claim if fit(art, target, glossary) returns fitted and fitted.text().char_list() returns output {
    is_showable(output, target)
  }

  if fit(art, target, glossary) returns fitted and fitted.text().char_list() returns output {
    same_code_points(fitted.written(), output)
    fitting_art_is_showable(fitted, target)
  }
}

pub spec fn is_showable(chars: [Char], target: Target) -> Bool {
  every char in chars { target.chars.has(char) or char is '\r' | '\n' }
}

// The rest are steps, toward that claim and `fitting_text_is_unchanged` in coloring.stet.

pub proof fn same_code_points(first: [Char], second: [Char]) {
  require picture.code_points(first) == picture.code_points(second)
  claim first == second
}

pub proof fn showable_art_fits(art: Picture, target: Target) {
  require is_showable(art.written(), target)
  require every row in art.rows { picture.is_one_line(row.body()) }
  claim fits(art, target)
}

proof fn fitting_art_is_showable(art: Picture, target: Target) {
  require fits(art, target)
  claim is_showable(art.written(), target)

  prove every row in art.rows { is_showable(row.written(), target) }
}
