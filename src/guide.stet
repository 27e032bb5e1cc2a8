// The pages that explain the game. Their numbers come from the rules themselves.
import ./plan { plants_per_bloom, plants_per_wind }
import ./plot { Perch, plants_per_year_slept, room, smothered_per_foot }
import ./prose { paragraph }
import ./town { base_seed }
import ./weather { Rain }

fn paragraphs(texts: [Text]) -> Text { texts.map(text => paragraph(text)).join("\n") }

pub fn introduction() -> Text {
  paragraphs([
    "SEEDS UNDER THE ASH",
    """
      The people of Lantern Hill, in Plymouth, Montserrat, locked their doors and left when the
      mountain woke. Most meant to be back in a week or two. The quarter and its memories are
      invented, but the town is real, and is still missed.
      """,
    """
      You are the yellow wildflowers (*). A creeper (#) wants the same streets, and whoever covers
      more of them after twelve years wins. Each year, divide your seed three ways:
      """,
  ]) + """
      bloom  {plants_per_bloom} plants a seed, now, in or beside a street where you grow
      wind   {plants_per_wind} plants a seed, across whichever row the wind picks
      bury   when rain digs it up, 1 plant a seed and {plants_per_year_slept} more for each year it slept
    The great rains come in the last three years. Type 'rules' for the rest.

    """
}

pub const help = """
  To play the year, use all of your seed:
    4 3 3        bloom 4, give 3 to the wind and bury 3, in likely streets
    4 3 3 e      the same, but bury in street E
    bloom 2 a, bloom 3 d, wind 1, bury rest e
                 choose every street. Any one number can be 'rest'
    again        bloom and bury just what you did last year, street by street,
                 and give the rest to the wind
    go           play the last order that 'try' showed you this year
  These take no time:
    odds         each buried hoard's chance of waking this year
    try 4 3 3    where an order would put your seed, and your chances with it,
                 if the creeper split its own seed as the prompt suggests
    try 4 3 3 against bloom 3 e, wind rest
                 the same, with your own guess at the creeper's order
    try again    weigh 'again' like any order, with or without a guess
    e            every layer of street E (or 'look e')
    layers       every layer of every street
    map          the map and the forecast (or just Enter)
    rules, help, quit

  """

pub fn rules() -> Text {
  "You and the creeper choose at the same time, from the same forecast. Then:\n"
    + paragraph(
      """
        Blooms open, {plants_per_bloom} plants to a seed. You can bloom or bury in a street where
        you have any plant, or one step up, down or across from it.
        """,
      "1. ",
    )
    + paragraph(
      """
        Ash falls on every street, a foot deeper in the row that the wind blows toward. Each foot
        smothers {smothered_per_foot}% of the plants in the street. The year's buried seed is sealed
        under it, in a layer of its own.
        """,
      "2. ",
    )
    + paragraph(
      "Windborne seed lands on the new ash, {plants_per_wind} plants to a seed, spread across that row.",
      "3. ",
    )
    + paragraph(
      """
        Rain runs down one of three ghauts, the gullies on the map, and wears layers away from the
        top. There showers cut {Rain.showers.cut} ft, a storm {Rain.storm.cut} ft and a hurricane
        {Rain.hurricane.cut} ft. A storm sweeps away {Rain.storm.swept}% of the plants in its path,
        and a hurricane {Rain.hurricane.swept}%. Every other street loses {Rain.storm.wash} ft to a
        storm, and {Rain.hurricane.wash} ft to a hurricane.
        """,
      "4. ",
    )
    + paragraph(
      """
        When a layer is cut right through, its seed wakes. Each gives 1 plant, and
        {plants_per_year_slept} more for each year that it slept. A side's first {room} stay in their
        street, however full it is. The rest spill evenly into the nearest streets, and any odd
        ones stay.
        """,
      "5. ",
    )
    + paragraph(
      """
        A street holds {room} plants, and both sides are thinned in proportion to fit. The side with
        more covers it, and takes its balconies (worth {Perch.balconies.plants} plants) or roofs
        (worth {Perch.roofs.plants}) if the ash has brought them within reach. Weather spares those,
        until ash that reaches the roofs buries the balconies. Balconies last if that year's rain
        cuts the ash back below the roofs.
        """,
      "6. ",
    )
    + paragraph("""
      Each year you get {base_seed} seeds, and one more for each street that you cover. Ash is
      heaviest in years 1 to 4. Hurricanes are rare until year 10, and then come about one year in
      two. A ghaut's odds change slowly, so today's hint at those to come.
      """)
}
