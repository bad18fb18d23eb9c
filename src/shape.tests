test "each form of name gives its arms" {
  expect read_name("BOX DRAWINGS DOUBLE DOWN AND RIGHT")
    == :lines(Shape { down: :double, right: :double })
  expect read_name("BOX DRAWINGS UP HEAVY AND RIGHT DOWN LIGHT")
    == :lines(Shape { up: :heavy, right: :light, down: :light })
  expect read_name("BOX DRAWINGS VERTICAL SINGLE AND LEFT DOUBLE")
    == :lines(Shape { up: :light, down: :light, left: :double })
  expect read_name("BOX DRAWINGS LIGHT LEFT AND HEAVY RIGHT")
    == :lines(Shape { left: :light, right: :heavy })
  expect read_name("BOX DRAWINGS LIGHT ARC UP AND LEFT")
    == :lines(Shape { up: :light, left: :light, style: :arc })
  expect read_name("BOX DRAWINGS HEAVY DOUBLE DASH VERTICAL")
    == :lines(Shape { up: :heavy, down: :heavy, style: :two_dashes })
  expect read_name("FULL BLOCK") == :not_box_drawing
}

test "a name that's only partly understood isn't guessed at" {
  description = each(
    "",
    "LIGHT",
    "UP",
    "LIGHT HEAVY UP",
    "LIGHT UP AND HEAVY VERTICAL",
    "LIGHT DIAGONAL UPPER RIGHT TO LOWER LEFT",
    "LIGHT HORIZONTAL WITH VERTICAL STROKE",
  )
  expect read_name("BOX DRAWINGS {description}") == :unreadable
}

test "one unknown word, wherever it comes, makes a name unreadable" {
  description =
    each("LIGHT ARC UP AND LEFT", "UP HEAVY AND RIGHT DOWN LIGHT", "HEAVY DOUBLE DASH VERTICAL")
  var words = description.words().list()
  words.insert(each(0..=words.size), each("DIAGONAL", "UPPER", "DOUBLED", "DASH", "WITH"))
  expect read_name("BOX DRAWINGS {words.join(" ")}") == :unreadable
}
