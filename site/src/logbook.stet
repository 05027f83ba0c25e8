// What each flood did, and the words in which the player is told.
import bytes { Bytes }
import ./model/crossing { Crossing }
import ./model/river { Collapse, River }
import ./survey { Gauge }

// Nothing can be built in a flood, so a bridge that's open at the end of one has stood through it.
// `piers_lost` counts every fall since the entry before, even at low water. `closest_call` is the
// pier that had least to spare, of those that are still standing. Only the last of `tries` counts.
pub data Entry {
  flood: Int,
  crest: F32,
  bridges_open: Int,
  piers_lost: Int,
  closest_call: Gauge?,
  tries: Int = 1,
}

pub type News = fell(Crossing) | flood_passed(Entry)

// How many lost piers this news puts in the ledger.
pub spec fn entered_losses(news: [News]) -> Int {
  news.sum(item => if item is :flood_passed(entry) { entry.piers_lost } else { 0 })
}

// `lows` has each standing pier at its worst moment of this flood. `piers_lost` are those that have
// fallen since the last entry.
pub type Logbook {
  lows: List<Gauge> = [],
  pub readonly piers_lost: Int = 0,
  crest: F32 = 0,
  pub readonly floods_seen: Int = 0,
}

pub Logbook is Bytes

pub fn Logbook.new() -> Logbook { Logbook {} }

// Call this after each of the river's steps. `tries` counts the one that's under way.
pub fn Logbook.watch(edit self, river: River, collapses: [Collapse], tries: Int) -> List<News> {
  claim result.filter(news => news is :fell(_))
    == collapses.map(collapse => News.fell(collapse.site))
  claim entered_losses(result) + @piers_lost == old @piers_lost + collapses.size
  claim if river.weather.is_flooding() or river.weather.floods_past <= old @floods_seen {
    result.count(news => news is :flood_passed(_)) == 0 and @floods_seen == old @floods_seen
  } else {
    result.count(news => news is :flood_passed(_)) == 1
      and @floods_seen == river.weather.floods_past
      and @piers_lost == 0
  }

  var news = collapses.map(collapse => News.fell(collapse.site))
  @piers_lost += collapses.size
  if river.weather.is_flooding() {
    @crest = river.weather.crest()
    @lows = survey.gauges_in(river).map(gauge => worst_of(gauge, @lows))
  } else if river.weather.floods_past > @floods_seen {
    news.push(:flood_passed(@sum_up(river, tries)))
    self = Logbook { floods_seen: river.weather.floods_past }
  }

  news
}

fn worst_of(now: Gauge, lows: [Gauge]) -> Gauge {
  lows.first_where(low => low.site == now.site and low.row == now.row and low.spare < now.spare)
    else now
}

fn Logbook.sum_up(self, river: River, tries: Int) -> Entry {
  Entry {
    flood: river.weather.floods_past,
    crest: @crest,
    bridges_open: river.bridges.count(standing => standing.is_open()),
    piers_lost: @piers_lost,
    closest_call: @lows.min_by(low => (low.spare * 1000).to_int_clamped()),
    tries,
  }
}

pub fn Entry.summary(self) -> Text {
  stood = match @bridges_open {
    0 => "No bridge stood."
    7 => "All seven bridges stood!"
    else => "{@bridges_open} of 7 bridges stood."
  }

  closest = @closest_call else return "Flood {@flood} has passed. {stood}"
  margin = (closest.spare * 100).round().to_int_clamped(1)
  "Flood {@flood} has passed. {stood} "
    + "Unseen, the river dug to within {margin} cm of a footing at {closest.site.title}."
}

// `sites` has a place for each pier that fell. The notice names each bridge once.
pub fn fall_notice(sites: [Crossing]) -> Text {
  titles = Crossing.all.filter(site => sites.has(site)).map(site => Text(site.title))
  last = titles.last() else panic("a notice is about at least one fall")
  others = titles[..titles.size - 1]
  places = if others.is_empty() { last } else { "{others.join(", ")} and {last}" }
  if sites.size == 1 { "A pier has fallen at {places}." } else { "Piers have fallen at {places}." }
}

pub fn score(entries: [Entry]) -> Text {
  "Your bridges have stood {entries.sum(entry => entry.bridges_open)} times out of {entries.size * 7}."
}
