// Tells what happened in a year, and how the game ended.
import ./game { Game, Report }
import ./memories { memory }
import ./plan { Plan, Plans }
import ./plot { Perch, room }
import ./prose { listed, paragraph, route }
import ./sides { Side }
import ./streets { Layout, Street }
import ./town { Town }
import ./weather { Weather }

fn placements(seeds: [Size]) -> Text {
  Street.all
    .filter(street => seeds[Int(street)] > 0)
    .map(street => "{seeds[Int(street)]} in {street.letter}")
    .join(", ")
}

fn plan_line(label: Str, plan: Plan) -> Text {
  var parts = List<Text>()
  if plan.bloom.sum() > 0 { parts.push("bloom {placements(plan.bloom)}") }
  if plan.wind > 0 { parts.push("wind {plan.wind}") }
  if plan.bury.sum() > 0 { parts.push("bury {placements(plan.bury)}") }
  paragraph(parts.join("; "), label.pad_end(9))
}

pub fn your_move(plan: Plan) -> Text { plan_line("You:", plan) }

pub fn moves(plans: Plans) -> Text {
  your_move(plans.flowers) + plan_line("Creeper:", plans.creeper)
}

fn weather_lines(weather: Weather, layout: Layout) -> Text {
  ash = match weather.ashfall {
    :light => "A fine ash sifts down"
    :steady => "Ash falls for weeks"
    :heavy => "Ash turns noon to dusk"
  }

  course = route(layout, weather.ghaut)
  rain = match weather.rain {
    :dry => "The rains do not come."
    :showers => "Showers trickle down {course}, and wear away up to {weather.rain.cut} ft."
    :storm => "A storm runs down {course}, and cuts up to {weather.rain.cut} ft."
    :hurricane =>
      "A hurricane! The water roars down {course}, and cuts up to {weather.rain.cut} ft."
  }

  paragraph(
    "{ash}: {weather.ashfall.feet} ft, and a foot more in the {weather.wind.title}, "
      + "where the wind is blowing. {rain}"
  )
}

fn waking_lines(report: Report, street: Street, side: Side) -> Text {
  woken =
    report.events.wakings.filter(waking => waking.street == street and waking.plants.of(side) > 0)
  oldest = woken.map(waking => waking.layer.year).min() else return ""

  whose = if side is :flowers { "you" } else { "the creeper" }
  slept = report.year - oldest
  when = if slept == 0 { "this year" } else { "{slept.with_noun("year", "years")} ago" }
  seeds = woken.sum(waking => waking.layer.seed.of(side))
  plants = woken.sum(waking => waking.plants.of(side))
  since = if woken.size > 1 { " and since" } else { "" }
  overflow = if plants > room { ", more than one street can hold" } else { "" }
  paragraph(
    "In {street.title} the rain finds what {whose} buried {when}{since}: "
      + "{seeds.with_noun("seed wakes", "seeds wake")} as {plants.with_noun("plant", "plants")}{overflow}.",
    "{side.mark} ",
  )
}

fn balcony_lines(report: Report, side: Side) -> Text {
  streets =
    Street.all.filter(street => report.events.perch_changes.has(:balconies_buried(street, side)))
  if streets.is_empty() { return "" }

  whose = if side is :flowers { "your" } else { "the creeper's" }
  places = listed(streets.map(street => copy street.title))
  paragraph("The ash buries {whose} balconies in {places}.", "{side.mark} ")
}

fn climb_lines(report: Report, side: Side) -> Text {
  places = Perch.all.filter_map(perch => {
    streets = Street.all
      .filter(street => report.events.perch_changes.has(:climbed(street, side, perch)))
      .map(street => copy street.title)
    if streets.is_empty() { none } else { "the {perch.name} of {listed(streets)}" }
  })

  if places.is_empty() { return "" }

  who = if side is :flowers { "You climb" } else { "The creeper climbs" }
  paragraph("{who} to {places.join(", and to ")}.", "{side.mark} ")
}

pub fn year_told(report: Report, layout: Layout) -> Text {
  var text = moves(report.plans)
  text += "\n" + weather_lines(report.weather, layout)
  for side in Side.all {
    for street in Street.all { text += waking_lines(report, street, side) }
  }

  for side in Side.all { text += balcony_lines(report, side) }
  for side in Side.all { text += climb_lines(report, side) }
  text
}

// `before` is the streets that the flowers covered as the year began.
pub fn losses(before: [Street], town: Town) -> Text {
  lost = before.filter(street => town.plot(street).holder() != :flowers)
  if lost.is_empty() { return "" }

  paragraph("The yellow fades from {listed(lost.map(street => copy street.title))}.", "- ")
}

pub fn flowering(street: Street, times_before: Size) -> Text {
  again = if times_before > 0 { " again" } else { "" }
  "\n* {street.title} flowers{again}.\n" + paragraph(memory(street, times_before), "    ")
}

pub fn whole_hill(before: [Street], town: Town) -> Text {
  has_turned = before.size < Street.all.size and town.streets_of(:flowers) == Street.all
  if has_turned {
    "\n*** From the mountain to the sea, the whole hill is yellow. ***\n"
  } else {
    ""
  }
}

pub fn ending(game: Game) -> Text {
  score = game.town.score()
  most = max(score.flowers, score.creeper).with_noun("street", "streets")
  verdict = match game.winner() {
    some(:flowers) => """
      The flowers win, {most} to {score.creeper}. From a passing boat, people who once lived here
      can pick out the yellow, and name the streets.
      """
    some(:creeper) => """
      The creeper wins, {most} to {score.flowers}. It lays its green over the old walls, and keeps
      the sun off them.
      """
    none => "It's a draw, with {most} each. Yellow and green will share the hill."
  }

  asleep = game.town.plots.sum(plot => plot.ash.layers.sum(layer => layer.seed.flowers))
  waiting = if asleep == 0 {
    ""
  } else {
    " Under the ash, {asleep} of your seeds can wait for another rain."
  }

  paragraph("Twelve years have passed. {verdict}{waiting}")
}
