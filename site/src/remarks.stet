// What he has to say for himself.

pub const on_hosts = [
  "His host was adequate.",
  "His host owned a flute, and knew it.",
  "The rice was described as rice.",
  "His host pretended to be out.",
  "The roof admitted a fine view of the moon.",
  "His host's poem did not scan.",
  "He was given the second-best mat.",
  "There was a goose.",
  "His host wore last season's colors.",
  "The pickles were ambitious.",
  "Nobody mentioned his hat.",
  "His host had been about to go to bed.",
  "The incense was a little provincial.",
  "He was shown the pond, twice.",
  "His host turned out to be an uncle.",
  "The cat outranked him.",
  "Breakfast was implied.",
  "His host wept, presumably for joy.",
  "The crickets were out of tune.",
  "He left a poem in place of payment.",
  "The crayon had to sleep outside.",
  "His host asked how long he was staying.",
  "The door was too low for the hat.",
  "The screens were thin, and so was the soup.",
  "He has stayed in better sheds.",
  "His host had read only the first chapter.",
]

pub const excuses = [
  "He is not lost. He is being correct.",
  "A god was standing in the way.",
  "The Bureau of Divination was very firm about it.",
  "He could see where he needed to be, which made it worse.",
  "A cousin once went straight there, and now governs a marsh.",
  "He has sent word ahead that he will be slightly late.",
  "It is quicker, spiritually.",
  "His sleeves are wet with the inconvenience.",
  "Anyone can arrive. It takes breeding to go round.",
  "He does not make the rules. He merely enjoys them.",
  "The hat is sensitive to these things.",
]

pub const on_easy_letters = [
  "He suspects a mistake in the calendar.",
  "He had packed for longer.",
  "He slept nowhere, and has nobody to review.",
  "It felt vulgar.",
  "He hopes that nobody saw him hurry.",
  "Several households are relieved.",
  "He wrote a sad poem about it anyway.",
]
