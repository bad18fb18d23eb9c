// Writes the map of compromises.
import unicode
import ./coloring { ColorChange }
import ./figure
import ./marks { Comparison, Mark }
import ./picture { Cell, Place }
import ./shape { Side }

// The map comes first, so that its rows and columns in an editor are the picture's.
pub fn write(comparison: Comparison) -> Text {
  grid = comparison.marks()
  var text = ""
  for row in grid {
    text.add("{Text.from_chars(row.map(mark => mark.symbol))}\n")
  }

  dropped = dropped_leads(comparison)
  if dropped.is_empty() and grid.all(row => row.all(mark => not mark.is_compromise())) {
    return "{text}\nNo compromises.\n"
  }

  text.add(section("Key", key(grid)))
  text.add(section("Broken joins", breaks(comparison, grid)))
  text.add(section("Names not understood", unreadable_names(comparison, grid)))
  text.add(section("Substitutes", substitutes(comparison, grid)))
  text.add(section("Dropped before the first column", dropped))
  text.add(section("Colors", color_changes(comparison, grid)))
  text
}

type Table = List<List<Text>>

fn section(title: Str, rows: Table) -> Text {
  if rows.is_empty() { "" } else { "\n{title}:\n{unicode.format_table(rows, [])}" }
}

fn places_where(grid: [List<Mark>], is_wanted: fn(Mark) -> Bool) -> List<Place> {
  var places = List<Place>()
  for row, line in grid {
    for column, mark in line {
      if is_wanted(mark) { places.push(Place { row, column }) }
    }
  }

  places
}

fn cells(count: Int) -> Text { count.with_noun("cell", "cells") }

fn key(grid: [List<Mark>]) -> Table {
  var rows: Table = []
  for mark in Mark.all {
    count = grid.sum(row => row.count(other => other == mark))
    if count > 0 and mark is not :blank { rows.push(["{mark.symbol}", cells(count), mark.meaning]) }
  }

  rows
}

fn breaks(comparison: Comparison, grid: [List<Mark>]) -> Table {
  var rows: Table = []
  for place in places_where(grid, mark => mark is :broken) {
    for side in [Side.right, Side.down] {
      if comparison.is_broken(place, side) {
        rows.push(["{place} to {figure.neighbor(place, side)}"])
      }
    }
  }

  rows
}

fn unreadable_names(comparison: Comparison, grid: [List<Mark>]) -> Table {
  var counts = Map<Char, Int>()
  for place in places_where(grid, mark => mark is :unreadable) {
    counts.increment(comparison.art.cell(place)[0])
  }

  counts.map((char, count) => ["{char}", cells(count), comparison.glossary.describe(char)])
}

fn substitutes(comparison: Comparison, grid: [List<Mark>]) -> Table {
  var counts = Map<(Cell, Cell), Int>()
  for place in places_where(grid, mark => mark.is_compromise()) {
    before = comparison.art.cell(place)
    after = comparison.fitted.cell(place)
    if before != after { counts.increment((before, after)) }
  }

  var rows: Table = []
  for (before, after), count in counts {
    rows.push([
      Text.from_chars(before),
      "->",
      Text.from_chars(after),
      cells(count),
      comparison.glossary.describe(before[0]),
    ])
  }

  rows
}

// These have no cell, and so no mark.
fn dropped_leads(comparison: Comparison) -> Table {
  var rows: Table = []
  for at, row in comparison.art.rows {
    kept = Set.of(comparison.fitted.rows[at].lead)
    for char in row.lead {
      if not kept.has(char) {
        rows.push(["row {at + 1}", comparison.glossary.describe(char)])
      }
    }
  }

  rows
}

fn color_changes(comparison: Comparison, grid: [List<Mark>]) -> Table {
  var counts = Map<ColorChange, Int>()
  for place in places_where(grid, mark => mark.is_compromise()) {
    for change in comparison.color_changes(place) { counts.increment(change) }
  }

  counts.map((change, count) => ["{change.from}", "->", "{change.to}", cells(count)])
}
