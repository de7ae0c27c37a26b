// The islands lie in a ring around the planet, so sailing toward rising stars leads home again.
import json { Json }
import ./globe { Place }

// How far an island's reef lies from its middle.
pub const reef_radius = 1.5

pub table Island | title: Str | latitude: F64 | longitude: F64 {
  oruma          | "Oruma"    | 22.0          | 0.0
  tessil         | "Tessil"   | 33.0          | 29.0
  kavu           | "Kavu"     | 2.0           | 27.0
  ilune          | "Ilune"    | 13.0          | 62.0
  senna          | "Senna"    | -12.0         | 96.0
  vatiri         | "Vatiri"   | -32.0         | 131.0
  nahari         | "Nahari"   | -16.0         | 169.0
  umbe           | "Umbe"     | 7.0           | 205.0
  skerrin        | "Skerrin"  | 30.0          | 242.0
  lolo           | "Lolo"     | -13.0         | 243.0
  ashai          | "Ashai"    | 10.0          | 283.0
  wend           | "Wend"     | -3.0          | 324.0
}

pub Island is Json

pub const home = Island.oruma

// The routes at sea. Each pair knows the way to each other, and the western one comes first.
const passages: List<(Island, Island)> = [
  (:oruma, :tessil), (:oruma, :kavu), (:tessil, :ilune), (:kavu, :ilune), (:ilune, :senna),
  (:senna, :vatiri), (:vatiri, :nahari), (:nahari, :umbe), (:umbe, :skerrin), (:umbe, :lolo),
  (:skerrin, :ashai), (:lolo, :ashai), (:ashai, :wend), (:wend, :oruma),
]

pub fn Island.place(self) -> Place { Place { latitude: @latitude, longitude: @longitude } }

// Boats lie on the eastern side, where the land hides no rising star.
pub fn Island.anchorage(self) -> Place {
  Place { latitude: @latitude, longitude: @place().moved(90.0, reef_radius).longitude }
}

pub fn Island.eastern_neighbors(self) -> List<Island> {
  passages.filter(((west, _)) => west == self).map(((_, east)) => east)
}

pub fn Island.western_neighbors(self) -> List<Island> {
  passages.filter(((_, east)) => east == self).map(((west, _)) => west)
}

pub fn nearest(place: Place) -> Island {
  Island.all.min_by(island => place.distance_to(island.place())) else panic("there are islands")
}

pub table tale(island: Island) -> Str {
  :oruma   => "Home. Your grandmother knew eleven other islands by their stars, and never drew a chart."
  :tessil  => "Two black horns, with a village slung between them on ropes."
  :kavu    => "A thread of sand around a green lagoon. Here the Arch is as thin as a fishing line."
  :ilune   => "Terraces of night rice, which is harvested by the light of the Arch."
  :senna   => "A long, sleeping hill. Its people greet a stranger by asking which star she came by."
  :vatiri  => "Cold cliffs, loud with birds. The sky turns here around a pole that Oruma never sees."
  :nahari  => "Three peaks, said to be sisters who stayed up to see one star rise."
  :umbe    => "A mountain that mutters in its sleep, above beaches of warm black sand."
  :skerrin => "Stone needles in the northern swell. Every house keeps a lamp for boats."
  :lolo    => "So low that its palms seem to stand in the sea. The children here swim before they walk."
  :ashai   => "A flat-topped island of orchards, where someone remembers your grandmother's boat."
  :wend    => "The last landfall. They speak of an island to the east, and it sounds like home."
}
