// The program's main job, from the art that was read to the fitted art and its map.
import ./colored { Colored }
import ./coloring { Coloring }
import ./fit
import ./glossary { Glossary }
import ./marks { Comparison }
import ./picture { Picture }
import ./report
import ./target { Target }

pub data Conversion {
  art: Colored,
  target: read Target,
  glossary: Glossary,
  fitted: Picture,
  colors: Coloring,
}

// The characters and the colors are fitted apart, so that color can't affect the drawing.
pub fn Conversion.new(take art: Colored, target: Target, has_ice: Bool) -> Conversion {
  known = Glossary.look_up(art.picture.chars() + target.chars.keys())
  fitted = fit.fit(art.picture, target, known)
  colors = Coloring(art, has_ice)
  Conversion { art, target, glossary: known, fitted, colors }
}

pub fn Conversion.comparison(self) -> Comparison {
  Comparison {
    art: @art.picture,
    fitted: @fitted,
    colors: @colors,
    target: @target,
    glossary: @glossary,
  }
}

pub fn Conversion.map(self) -> Text { report.write(@comparison()) }

// Returns the fitted picture with its color codes.
pub fn Conversion.into_output(take self) -> Colored { @colors.apply(@art, take @fitted) }
