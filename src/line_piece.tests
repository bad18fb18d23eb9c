import ./samples { glossary_for, only }

fn nearest_to(originals: Str, among: Str) -> Text {
  screen = only(among)
  known = glossary_for(originals, screen)
  pieces = pieces_of(screen, known)
  shapes = originals.char_list().filter_map(char => known.drawn_shape(char))
  Text.from_chars(shapes.map(lines => pieces[nearest(lines, pieces)].char))
}

test "a character that the target has is its own nearest" {
  expect nearest_to("─┄╌━═╭┌╶", "-=+─┄╌━═╭┌╶") == "─┄╌━═╭┌╶"
}

test "arcs and dashes become solid, and heavy lines double" {
  expect nearest_to("╭┄━┏", "╌─═┌╔") == "┌─═╔"
}

test "a half line is carried straight on" { expect nearest_to("╶╷╺", "┌└╒─│═") == "─│═" }

test "ASCII is used only where it has a better outline" {
  expect nearest_to("╬─", "+-┼") == "┼-"
  expect nearest_to("╔═║├─╵", "-=|+") == "+=|+-|"
}

test "a line that can't be drawn becomes the placeholder" { expect nearest_to("│", "─?") == "?" }

fn cost_of(original: Char, substitute: Char) -> Cost? {
  known = Glossary.look_up([original, substitute])
  distance(try known.drawn_shape(original), try known.fitted_shape(substitute))
}

test "each substitute in a row is worse than the one before" {
  (original, ranking) =
    each(('━', "━═─=╸┃"), ('━', "━┅─"), ('─', "─┄═-╴│"), ('═', "═━─="), ('╭', "╭┌╒╔├┼+"))
  costs = ranking.char_list().map(char => cost_of(original, char) else panic("these are all lines"))
  for at in 1..costs.size { expect costs[at - 1] < costs[at] }
}
