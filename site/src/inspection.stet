// What a flood did to each pier and each cell, kept for the player to look at afterward. Nothing
// here can change the river.
import bytes { Bytes }
import ./model/bed { Bed, Level }
import ./model/bridge { Bridge, Pier, PierRow }
import ./model/crossing { Crossing }
import ./model/grid { Cell, cell_at }
import ./model/river { River }
import ./model/rules

// A pier that's `spared` had this many centimeters to spare at its worst moment.
pub type Outcome = fell | spared(Int)

pub fn outcome_of(least_millimeters: Int) -> Outcome {
  claim match result {
    :fell => least_millimeters < 0
    :spared(1) => 0 <= least_millimeters < 15
    :spared(centimeters) => centimeters > 1 and -5 <= least_millimeters - centimeters * 10 < 5
  }

  if least_millimeters < 0 { :fell } else { :spared(max((least_millimeters + 5) / 10, 1)) }
}

pub fn Outcome.text(self) -> Text {
  match self {
    :fell => "Fell"
    :spared(centimeters) => "{centimeters} cm"
  }
}

pub data Place { site: Crossing, row: PierRow }

pub fn Place.meters(self) -> Int { (@row - @site.north) * grid.cell_meters }

fn places_in(bridges: [Bridge]) -> List<Place> {
  bridges.flat_map(standing => {
    standing.piers.map(pier => Place { site: standing.site, row: pier.row })
  })
}

// `before` is the outcome of the try before, if a pier stood in that place.
pub data Line { place: Place, outcome: Outcome, before: Outcome? }

fn Line.rank(self) -> (Int, Int, Int) {
  (if @outcome is :spared(centimeters) { centimeters } else { 0 }, Int(@place.site), @place.row)
}

// `labels` are the lines of those piers that are still standing, at low water.
pub data Inspection { flood: Int, tries: Int, lines: List<Line>, labels: List<Line> }

pub fn Inspection.label_of(self, place: Place) -> Outcome? {
  @labels.first_where(line => line.place == place)?.outcome
}

// One try of a flood, whose `number` counts from 1. `bridges` are as they stood when it began, and
// `deepest` is the lowest that each cell has been since. Those two tell how every pier fared.
pub data Trial { flood: Int, number: Int, bridges: List<Bridge>, deepest: List<Level> }
  where deepest.size == grid.cell_count

// Whether this try has dug below a pier's footing, in any cell that touches it.
pub spec fn Trial.has_undermined(self, pier: Pier, site: Crossing) -> Bool {
  any y in pier.row - 2..pier.row + 2 {
    any x in site.column - 3..site.column + 3 { @deepest[cell_at(x, y)] < pier.footing }
  }
}

// Whether this try has seen all of the bed's digging, and has undermined just those of its piers
// that are no longer `standing`, or are about to fall.
pub spec fn Trial.is_true_of(self, standing: [Bridge], bed: Bed) -> Bool {
  (every cell: Cell { @deepest[cell] <= bed.level(cell) })
    and @bridges.size == standing.size
    and every k, began in @bridges {
      began.site == standing[k].site and every pier in began.piers {
        @has_undermined(pier, began.site)
          == (not standing[k].piers.has(pier) or bridge.is_undermined(pier, began.site, bed))
      }
    }
}

pub spec fn Trial.begins_from(self, river: River) -> Bool {
  @bridges == river.bridges and every cell: Cell { @deepest[cell] == river.bed.level(cell) }
}

// Whether this is that try, gone on to the given bed.
pub spec fn Trial.follows(self, before: Trial, bed: Bed) -> Bool {
  (@flood, @number, @bridges) == (before.flood, before.number, before.bridges)
    and every cell: Cell { @deepest[cell] == min(before.deepest[cell], bed.level(cell)) }
}

// A step of the river takes away just the piers that it undermines, so a try that follows it is
// still true.
pub proof fn stays_true(was: Trial, now: Trial, before: River, after: River) {
  claim if was.is_true_of(before.bridges, before.bed)
      and now.follows(was, after.bed)
      and rules.saves_no_undermined_pier(before.bed, after.bed, before.bridges)
      and rules.keeps_just_the_sound(before.bridges, after.bridges, after.bed)
      and rules.adds_no_pier(before.bridges, after.bridges) {
    now.is_true_of(before.bridges, after.bed) and now.is_true_of(after.bridges, after.bed)
  }
}

fn Trial.deepen(edit self, river: River) {
  claim @follows(old self, river.bed)

  for cell in 0..grid.cell_count { @deepest[cell] = min(@deepest[cell], river.bed.level(cell)) }
}

// The least that a pier had to spare, in millimeters.
fn Trial.least_spare(self, site: Crossing, pier: Pier) -> Int {
  claim (result < 0) == @has_undermined(pier, site)
  claim every y in pier.row - 2..pier.row + 2 {
    every x in site.column - 3..site.column + 3 { pier.footing + result <= @deepest[cell_at(x, y)] }
  }

  claim any y in pier.row - 2..pier.row + 2 {
    any x in site.column - 3..site.column + 3 { pier.footing + result == @deepest[cell_at(x, y)] }
  }

  var lowest = @deepest[cell_at(site.column, pier.row)]
  for y in pier.row - 2..pier.row + 2 {
    for x in site.column - 3..site.column + 3 { lowest = min(lowest, @deepest[cell_at(x, y)]) }
  }

  lowest - pier.footing
}

fn Trial.outcome_at(self, place: Place) -> Outcome? {
  standing = try @bridges.first_where(standing => standing.site == place.site)
  pier = try standing.piers.first_where(pier => pier.row == place.row)
  outcome_of(@least_spare(place.site, pier))
}

fn Trial.lines(self, earlier: Trial?) -> List<Line> {
  claim result.map(line => line.place) == places_in(@bridges)
  claim every line in result {
    any standing in @bridges {
      any pier in standing.piers {
        line.place == Place { site: standing.site, row: pier.row }
          and line.outcome == outcome_of(@least_spare(standing.site, pier))
      }
    }
  }

  @bridges.flat_map(standing => standing.piers.map(pier => {
    place = Place { site: standing.site, row: pier.row }
    Line {
      place,
      outcome: outcome_of(@least_spare(place.site, pier)),
      before: earlier?.outcome_at(place),
    }
  }))
}

// `latest` is the try that passed last, and `earlier` is the try of the same flood before that.
// `veterans` are the piers that have stood ever since a flood last began. A new pier can match an
// old one in its place and its footing, so nothing else would tell them apart.
pub type Inspector {
  pub readonly under_way: Trial? = none,
  pub readonly latest: Trial? = none,
  pub readonly earlier: Trial? = none,
  veterans: List<Place> = [],
}

pub Inspector is Bytes

pub fn Inspector.new() -> Inspector { Inspector {} }

pub spec fn Inspector.newest(self) -> Trial? {
  if @under_way is none { @latest } else { @under_way }
}

// Call this at the last moment of low water.
pub fn Inspector.begin(edit self, river: River) {
  claim identical(@latest, old @latest) and identical(@earlier, old @earlier)
  claim @under_way is some(trial)
    and trial.begins_from(river)
    and trial.is_true_of(river.bridges, river.bed)

  flood = river.weather.floods_past + 1
  @under_way = Trial {
    flood,
    number: if @latest is some(trial) and trial.flood == flood { trial.number + 1 } else { 1 },
    bridges: river.bridges,
    deepest: List.filled_by(grid.cell_count, cell => river.bed.level(cell)),
  }

  @veterans = places_in(river.bridges)
}

// Call this after each of the river's steps. The step with which a flood passes is part of it.
pub fn Inspector.watch(edit self, river: River) {
  claim if old @under_way is some(was) {
    @newest() is some(trial)
      and if river.has_just_swept() { trial.follows(was, river.bed) } else { identical(trial, was) }
  }

  claim (@under_way is none) == (old @under_way is none or not river.weather.is_flooding())
  claim if old @under_way is none or river.weather.is_flooding() {
    identical(@latest, old @latest) and identical(@earlier, old @earlier)
  }

  @call_the_roll(river.bridges)
  if edit @under_way is some(trial) {
    if river.has_just_swept() { trial.deepen(river) }
    if river.weather.is_flooding() { return }
    @earlier = if trial.number > 1 { @latest.take() } else { none }
    @latest = @under_way.take()
  }
}

// Which try of this flood is under way. None is watched in a save of the first layout.
pub fn Inspector.try_number(self) -> Int { @under_way?.number else 1 }

// Call this when the piers have been put back as they were when the latest try began.
pub fn Inspector.go_back(edit self, bridges: [Bridge]) { @veterans = places_in(bridges) }

// Call this whenever a pier may have gone, before another can be set in its place.
pub fn Inspector.call_the_roll(edit self, bridges: [Bridge]) {
  standing = places_in(bridges)
  @veterans.retain(place => standing.has(place))
}

pub fn Inspector.report(self) -> Inspection? {
  claim (result is none) == (@latest is none)
  claim if result is some(found) and @latest is some(inspected) {
    is_permutation(found.lines, inspected.lines(@earlier))
      and every k in 1..found.lines.size { found.lines[k - 1].rank() <= found.lines[k].rank() }
  }

  trial = try @latest
  lines = trial.lines(@earlier).sorted_by(line => line.rank())
  labels = lines.filter(line => @under_way is none and @veterans.has(line.place))
  Inspection { flood: trial.flood, tries: trial.number, lines, labels }
}

// ## The lasting layer

pub table LayerView | label: Str {
  all_floods        | "All floods"
  latest_flood      | "Latest flood"
  change            | "Change"
}

pub fn LayerView.is_offered(self, found: Inspection?) -> Bool {
  match self {
    :all_floods => true
    :latest_flood => found is not none
    :change => found is some(inspected) and inspected.tries > 1
  }
}

// How many meters deep a view shows each cell. A change is negative where the latest try dug less.
// A view that isn't offered shows nothing.
pub fn Inspector.digging(self, layer: LayerView, river: River) -> List<F32> {
  if layer == :all_floods {
    return List.filled_by(grid.cell_count, cell => river.scour(cell))
  }

  if layer == :latest_flood and @latest is some(latest) {
    return List.filled_by(grid.cell_count, cell => river.depth_of(latest.deepest[cell], cell))
  }

  if @latest is some(latest) and @earlier is some(earlier) {
    return List.filled_by(
      grid.cell_count,
      cell => F32(earlier.deepest[cell] - latest.deepest[cell]) / 1000,
    )
  }

  List.filled(grid.cell_count, 0)
}
