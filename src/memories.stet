// What each street remembers. All of these people are invented. A memory is of ordinary life, and
// never of the disaster.
import ./streets { Street }

fn memories_of(street: Street) -> [Str; 3] {
  match street {
    :almond => [
      "Children cracked sea almonds on this wall. One stone was best, and it had a waiting list.",
      "Nurse Odile walked home at dawn, and every dog on the Rise knew better than to bark.",
      "From the top step you could see the ferry, and have the kettle on before it docked.",
    ]
    :bell => [
      "Teacher Maude rang the school bell slowly whenever she could see someone still running.",
      "The choir practised on Thursdays. Next door, Mr Abel sang the bass line over his ironing.",
      "A girl learned to ride a bicycle here, with the whole lane calling out advice.",
    ]
    :cistern => [
      "It took two minutes to fill a bucket at the standpipe, and an hour to get home with it.",
      "Miss Vi grew thyme in milk tins, and nobody was let past her gate without some.",
      "On wet nights the tree frogs were so loud that two brothers could talk unheard till late.",
    ]
    :drummers => [
      "Before Christmas the masqueraders practised here, the smallest dancing in his uncle's hat.",
      "Old Josiah warmed his goatskin drum by the coal pot, and listened until it was ready.",
      "Four families shared one breadfruit tree, and each was sure that it had planted it.",
    ]
    :exchange => [
      "On Saturdays Ma Lettie sold limes by the heap, and always dropped in one more.",
      "On Sunday evenings there was a queue at the telephone, all dressed up to call England.",
      "The clock ran seven minutes slow. It was mended once, and everybody complained.",
    ]
    :fiddlers => [
      "The string band met on Cuthbert's porch. The banjo was always late, and always forgiven.",
      "Ena sewed wedding dresses by this window. She had made the christening gowns too.",
      "You could follow the cricket down the Row, from radio to radio, and not miss a ball.",
    ]
    :guava => [
      "When Miss Ina stirred guava cheese, children found reasons to pass her door twice.",
      "The bakery lit its oven at four. The first loaf went to whoever couldn't sleep.",
      "There was goat water at every wedding in the Alley, and it all came from one iron pot.",
    ]
    :harbour => [
      "A conch blew when the boats were in, and people came down the steps with their bowls.",
      "Two old friends played dominoes here for thirty years. Each said that he was ahead.",
      "Winston proposed on the ninth step. Ever after, Pearl touched the rail there as she passed.",
    ]
    :indigo => [
      "A barrel came from Toronto each December, with shoes a size too large, to grow into.",
      "Captain Reuben painted his boat blue every Easter, and his door with what was left.",
      "After work, people sat along the wharf with their shoes off, to watch the sun go down.",
    ]
  }
}

// A street that flowers again has something new to tell, until it comes round to its first memory.
pub fn memory(street: Street, times_before: Size) -> Str {
  memories = memories_of(street)
  memories[times_before % memories.size]
}
