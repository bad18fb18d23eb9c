fn figures(art: Str) -> List<Figure> {
  find_all(Picture.parse(art), Glossary.look_up(art.char_list()))
}

fn sizes(art: Str) -> List<Int> { figures(art).map(nodes => nodes.size) }

test "only arms that face each other connect" {
  expect sizes("┌┐╔═╗\n└┘╚═╝") == [4, 6]
  expect sizes("─━═│─") == [3, 1, 1]
  expect sizes("─-─╳─") == [1, 1, 1]
  expect sizes("─\n─") == [1, 1]
}

test "lines connect by screen column" { expect sizes("猫│\nab│\ne\u{301}│\n\n  │") == [2, 1, 1] }

test "each link leads to the neighbor on its side" {
  [nodes] = figures("┌┬┐\n╞╪╡\n└┴┘") else panic("it's all connected")
  expect nodes.sum(node => node.links.size) == 24
  for node in nodes {
    for link in node.links {
      expect nodes[link.to].place == neighbor(node.place, link.side)
    }
  }
}

test "a join needs two arms that match, or are as drawn" {
  join = Join { near: :heavy, far: :light }
  expect join.holds(:heavy, :light)
    and join.holds(:double, :double)
    and join.holds(:universal, :light)
  expect not join.holds(:double, :light) and not join.holds(:light, :heavy)
  expect not join.holds(:universal, none) and not join.holds(none, none)
}
