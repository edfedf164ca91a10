// Invents titles of the kind that dance tunes have.
import random { Rng }
import ./tune { Metre }

const qualities = words_of(`
  Merry Lonesome Drunken Little Old Wandering Silver Crooked Bashful Jolly Rambling Sleepy Golden
  Ragged Contrary Barefoot Hungry Gallant Forgetful Dusty Whistling Lucky Stubborn Bonny
  `)

const characters = words_of(`
  Blacksmith Piper Heron Miller Widow Sailor Fiddler Hare Goat Ferryman Weaver Lark Otter Cobbler
  Maid Drover Magpie Tailor Shepherd Gander Pedlar Badger Curlew Landlady Ploughboy Trout
  Beekeeper Wren
  `)

const landmarks = words_of(`
  Barley Heather Chimney Meadow Kitchen Orchard Fog Rushes Churn Hayloft Harbour Glen Thistles
  Well Snow Moonlight Bog Clover Attic Rain
  `)

const places = words_of(`
  Ballybrack Kilfenny Glenmorrow Dunloy Ardnagh Lisheen Carrickbeg Tullow Inverlea Knockroe
  Drumshee Portmore Aberwyn Rathkeel Clonard Skerry Strathy Moyvane Penhallow Derrylea Achnacree
  Lerwick Tarbert Oldcastle
  `)

const people = words_of(`
  Molly Paddy Nora Angus Bridget Dinny Kitty Hamish Maggie Fergus Peggy Owen Sally Rory Morag Con
  Nancy Ewan Biddy Jock
  `)

const surnames = words_of(`
  Brennan Doherty MacLeod Fahey Gow Keane Morrison Quinn Rafferty Sinclair Tierney Walsh Cronin
  Buchan Hegarty Lennox Mulvey Pryce Scanlon Tulloch
  `)

const pieces = words_of(`
  Fancy Favourite Delight Farewell Wedding Frolic Ramble Return Dream Welcome Bonnet Boots Teapot
  Revenge
  `)

const journeys = words_of(`Road Trip Farewell Return Ferry Welcome`)
const sights = words_of(`Humours Lasses Hills Bells Banks Cliffs Boys Lilies Lights Geese`)
const dances = Metre.all.map(metre => capitalized(metre.dance))

pub fn invent(edit rng: Rng, metre: Metre) -> Text {
  quality = pick(edit rng, qualities)
  character = pick(edit rng, characters)
  place = pick(edit rng, places)
  name = pick(edit rng, people)
  surname = pick(edit rng, surnames)
  match rng.below(16) {
    0 => "The {quality} {character}"
    1..=3 => "The {quality} {character} of {place}"
    4..=6 => "The {quality} {character} in the {pick(edit rng, landmarks)}"
    7..=8 => "The {quality} {character}'s {pick(edit rng, pieces)}"
    9..=10 => "{name} {surname}'s {pick(edit rng, pieces)}"
    11 => "{name} {surname}'s {dances[Int(metre)]}"
    12..=14 => "{name} {surname}'s {pick(edit rng, journeys)} to {place}"
    else => "The {quality} {pick(edit rng, sights)} of {place}"
  }
}

fn pick(edit rng: Rng, choices: [Text]) -> Str { choices[rng.below(choices.size)] }

fn words_of(text: Str) -> List<Text> { text.words().map(word => copy word) }

fn capitalized(phrase: Str) -> Text {
  phrase.words().map(word => word[..1].upper_ascii() + word[1..]).join(" ")
}
