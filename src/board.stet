// What the player reads before a move: the map, the buried seed and the forecast.
import unicode
import ./ash { Year }
import ./plot { Perch, Plot, plants_woken, room }
import ./prose { paragraph, route, width }
import ./sides { Side, Tally }
import ./streets { Ghaut, Layout, Row, Street }
import ./town { Town }
import ./weather { Ashfall, Forecast, Odds, Rain }

const cell_width = width / 3

fn plants_line(plot: Plot) -> Text {
  bar = Side.flowers.mark.repeat(plot.plants.flowers)
    + ".".repeat(room - plot.plants.total())
    + Side.creeper.mark.repeat(plot.plants.creeper)
  cover = plot.cover()
  match plot.holder() {
    some(:flowers) => "{bar} yours {cover.flowers}-{cover.creeper}"
    some(:creeper) => "{bar} creeper {cover.creeper}-{cover.flowers}"
    none if cover.total() > 0 => "{bar} tied {cover.flowers}-{cover.creeper}"
    none => bar
  }
}

fn perches_line(plot: Plot) -> Text {
  Perch.all
    .filter_map(
      perch => plot.holder_of(perch).map(side => "{perch.name} {side.mark.repeat(perch.plants)}")
    )
    .join(" ")
}

// Returns one line across a row of streets, or nothing if it would be blank.
pub fn across(row: Row, cell: fn(Street) -> Text) -> Text {
  line = row.streets().map(street => cell(street).pad_end(cell_width)).join("")
  if line.is_blank() { "" } else { "{line.trim_end()}\n" }
}

// Draws the ghauts as they run down into this row from the one above.
fn ghauts_into(row: Row, layout: Layout) -> Text {
  var line = List.filled(width, u8(' '))
  runs = Ghaut.all.map(ghaut => {
    columns = layout.course(ghaut).map(street => street.column * cell_width + room / 2)
    (columns[Int(row) - 1], columns[Int(row)])
  })

  for (from, to) in runs {
    for at in min(from, to)..max(from, to) { line[at] = '~' }
    line[from] = '\''
  }

  for (_, to) in runs { line[to] = 'v' }
  "{line.trim_end().utf8_lossy()}\n"
}

pub fn map(town: Town) -> Text {
  var text = ""
  for row in Row.all {
    if row is not :upper { text += ghauts_into(row, town.layout) }
    text += across(
      row,
      street => "{street.letter} {street.title}, {town.plot(street).ash.depth()} ft",
    )
    text += across(row, street => plants_line(town.plot(street)))
    text += across(row, street => perches_line(town.plot(street)))
  }

  text
}

// Writes a tally as in "3* 2#", leaving out a side that has none.
pub fn marks(tally: Tally) -> Text {
  Side.all.filter(side => tally.of(side) > 0).map(side => "{tally.of(side)}{side.mark}").join(" ")
}

const hoards_per_line = 3

// Lists the layers that hold seed, from the top down.
pub fn hoards(town: Town) -> Text {
  var text = ""
  for street in Street.all {
    ash = town.plot(street).ash
    var entries = List<Text>()
    for index, layer in reverse ash.layers {
      if layer.seed.total() > 0 {
        entries.push(
          "{"{ash.feet_over(index)}".pad_start(2)} ft: {marks(layer.seed)} (yr {layer.year})"
        )
      }
    }

    var lead = street.letter
    for chunk in entries.chunks(hoards_per_line) {
      text += "  {lead} {chunk.map(entry => entry.pad_end(24)).join("").trim_end()}\n"
      lead = " "
    }
  }

  if text.is_empty() {
    ""
  } else {
    "Buried seed. To wake it, rain must cut this deep, plus this year's ash\n{text}"
  }
}

fn odds_line<T: Equal>(label: Str, odds: Odds<T>, outcomes: [T], name: fn(T) -> Text) -> Text {
  possible = outcomes.filter_map(outcome => {
    percent = odds.percent(outcome)
    if percent > 0 { "{percent}% {name(outcome)}" } else { none }
  })

  "  {label.pad_end(6)}{possible.join(", ")}\n"
}

pub fn forecast_lines(forecast: Forecast, layout: Layout) -> Text {
  "Forecast\n"
    + odds_line("Ash", forecast.ashfall, Ashfall.all, fall => "{fall.name} ({fall.feet} ft)")
    + odds_line("Wind", forecast.wind, Row.all, row => "to the {row.title}")
    + odds_line("Rain", forecast.rain, Rain.all, rain => {
      if rain is :dry { "dry" } else { "{rain.name} ({rain.cut} ft)" }
    })
    + odds_line("Water", forecast.ghaut, Ghaut.all, ghaut => "down {route(layout, ghaut)}")
}

// Every layer of one street, with what its seed would give if it woke this year.
pub fn street_details(town: Town, street: Street, year: Year, forecast: Forecast) -> Text {
  plot = town.plot(street)
  text = "{street.letter} {street.title}  {plants_line(plot)}  {perches_line(plot)}".trim_end()
    + "\n"
    + paragraph("""
      It lies under {plot.ash.depth()} ft of ash. Its balconies are at {street.row.balconies} ft,
      and its roofs at {street.row.roofs} ft. If it rains this year, the chance that the water
      runs here is {forecast.water_percent(town.layout, street)}%.
      """)
  if plot.ash.layers.is_empty() { return text }

  var rows: List<List<Text>> = [["Layer", "Thick", "Depth", "Seed", "Plants if woken now"]]
  for index, layer in reverse plot.ash.layers {
    rows.push([
      "year {layer.year}",
      "{layer.feet} ft",
      "{plot.ash.feet_over(index)} ft",
      marks(layer.seed),
      marks(plants_woken(layer, year)),
    ])
  }

  text
    + unicode.format_table(rows, [:left, :right, :right])
    + "To open a layer, rain must cut its depth, plus this year's ash.\n"
}
