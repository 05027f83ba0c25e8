// The seven places where a road meets the river, from upstream to downstream.
import ./grid { Column, Row }

// `longest_span` is how many cells such a deck can reach between two supports.
pub table Deck | label: Str     | longest_span: Int {
  timber       | "Timber deck"  | 7
  stone        | "Stone arches" | 9
  iron         | "Iron truss"   | 11
}

// A bridge runs along the upstream edge of its `column`, from the abutment at the top of row
// `north` to the one at the top of row `south`. Its piers reach `footing` millimeters below the
// bed.
pub table Crossing | title: Str | column: Column | north: Row | south: Row | deck: Deck
    | footing: Int {
  ford    | "Miller's Ford" | 48  | 15 | 43 | :timber | 2100
  bend    | "Heron Bend"    | 112 | 9  | 35 | :stone  | 2200
  narrows | "The Narrows"   | 176 | 21 | 41 | :iron   | 3000
  island  | "Willow Island" | 240 | 9  | 47 | :stone  | 2000
  shingle | "Shingle Reach" | 304 | 18 | 44 | :timber | 2200
  crooked | "Crooked Mile"  | 368 | 14 | 42 | :iron   | 2700
  sands   | "Long Sands"    | 432 | 10 | 46 | :stone  | 2200
}

pub table Crossing.advice(self) -> Str {
  :ford    => "A timber deck needs many piers, and every one narrows the river."
  :bend    => "Low water hugs the outside of the bend, but a flood cuts straight over the bar."
  :narrows => "The whole flood has to squeeze through here."
  :island  => "A pier on the island stays dry until the water is high."
  :shingle => "The footings are shallow, but this bed is rich in stones, and armors itself."
  :crooked => "The river comes in at a slant, and strikes the piers on their sides."
  :sands   => "There's hardly a stone in this bed, so nothing stops the digging."
}

// The crossing that's closest to a place along the river, which is measured in cells.
pub fn nearest(x: F32) -> Crossing {
  Crossing.all.min_by(crossing => (F32(crossing.column) - x).abs().to_int_clamped())
    else panic("there are seven crossings")
}

expect nearest(-50) == :ford and nearest(79) == :ford and nearest(81) == :bend
expect nearest(9000) == :sands
