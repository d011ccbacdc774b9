// The three companies, and the deck of news about them.
import random { Rng }

pub table Company | symbol: Str | title: Str {
  zeppelin        | "ZEP"       | "Zenith Zeppelin"
  pickle          | "PKL"       | "Peerless Pickle"
  radio           | "RAD"       | "Rialto Radio"
}

// How many dollars a piece of news adds to a price.
pub type Change = Int where -15 <= it <= 15

pub data Card { company: Company, change: Change }

// Each company has one good card and one bad card of each size.
const card_sizes: [Change; 10] = [2, 3, 4, 5, 6, 7, 8, 10, 12, 15]

pub fn shuffled_deck(edit rng: Rng) -> List<Card> {
  claim result.size == 60

  var deck = List<Card>()
  for companies_done, company in Company.all {
    invariant deck.size == 20 * companies_done

    for size in card_sizes {
      deck.push(Card { company, change: size })
      deck.push(Card { company, change: -size })
    }
  }

  rng.shuffle(edit deck)
  deck
}

pub fn Card.headline(self) -> Str { headline(@company, @change) }

table headline(company: Company, change: Int) -> Str {
  :zeppelin | 15  => "Airship crosses the Atlantic in two days"
  :zeppelin | 12  => "Navy orders a dozen airships"
  :zeppelin | 10  => "Helium struck under the company hangar"
  :zeppelin | 8   => "Zenith wins the transcontinental mail"
  :zeppelin | 7   => "Film star weds at three thousand feet"
  :zeppelin | 6   => "Skyscraper adds a mooring mast"
  :zeppelin | 5   => "Havana flights sold out until spring"
  :zeppelin | 4   => "Rival's aeroplane called 'too noisy'"
  :zeppelin | 3   => "Aluminum piano delights passengers"
  :zeppelin | 2   => "Tailwinds expected all week"
  :zeppelin | -2  => "Geese refuse to give way"
  :zeppelin | -3  => "Ballast dropped on a garden party"
  :zeppelin | -4  => "Flagship overtaken by a milk train"
  :zeppelin | -5  => "Ground crew lets go, demands a raise"
  :zeppelin | -6  => "New hangar proves nine feet too short"
  :zeppelin | -7  => "Chicago flight arrives in Manitoba"
  :zeppelin | -8  => "Faint hissing heard throughout the fleet"
  :zeppelin | -10 => "Insurers learn what hydrogen is"
  :zeppelin | -12 => "Navy cancels, will stick to boats"
  :zeppelin | -15 => "Entire fleet drifts off in the night"
  :pickle   | 15  => "Doctors prescribe a pickle a day"
  :pickle   | 12  => "Army puts a gherkin in every ration"
  :pickle   | 10  => "Brine found to cure the morning after"
  :pickle   | 8   => "President seen taking a second pickle"
  :pickle   | 7   => "Record cucumber harvest in Ohio"
  :pickle   | 6   => "Ballparks sign for ten years of relish"
  :pickle   | 5   => "Dance craze: everyone does the Gherkin"
  :pickle   | 4   => "Inventor unveils a lid that opens"
  :pickle   | 3   => "Blue ribbon at the state fair"
  :pickle   | 2   => "Fine weather for picnics"
  :pickle   | -2  => "Critic finds the crunch 'hesitant'"
  :pickle   | -3  => "Price of dill creeps upward"
  :pickle   | -4  => "Smart set switches to olives"
  :pickle   | -5  => "Jars arrive a size smaller than the lids"
  :pickle   | -6  => "Only 12 of the 40 varieties differ"
  :pickle   | -7  => "Vinegar seized by Prohibition agents"
  :pickle   | -8  => "Founder forgets the secret recipe"
  :pickle   | -10 => "Blight flattens the cucumber belt"
  :pickle   | -12 => "Treasurer sails for Rio with the payroll"
  :pickle   | -15 => "Great vat bursts, Toledo knee-deep"
  :radio    | 15  => "Engineers send pictures through the air"
  :radio    | 12  => "Detroit to put a radio in every car"
  :radio    | 10  => "Rialto lands the heavyweight title fight"
  :radio    | 8   => "Supreme Court upholds the tube patent"
  :radio    | 7   => "Nation stays home for mystery serial"
  :radio    | 6   => "Soap maker sponsors the whole afternoon"
  :radio    | 5   => "New tower is heard clearly in Peru"
  :radio    | 4   => "Crooner signs on for another year"
  :radio    | 3   => "Portable set weighs just forty pounds"
  :radio    | 2   => "Cows said to give more milk to jazz"
  :radio    | -2  => "Announcer has hiccups"
  :radio    | -3  => "Mime hour fails to find an audience"
  :radio    | -4  => "Orchestra walks out in mid-waltz"
  :radio    | -5  => "Farmers blame wireless for the drought"
  :radio    | -6  => "Chairman forgets the microphone is on"
  :radio    | -7  => "Sunspots drown out the World Series"
  :radio    | -8  => "Crowds desert radio for the talkies"
  :radio    | -10 => "Deluxe model also toasts the curtains"
  :radio    | -12 => "Tube patent belongs to a boy of twelve"
  :radio    | -15 => "Washington revokes Rialto's license"
  _         | _   => "Rumors sweep the floor"
}
