// Works out whether the traffic on each remaining shortcut has just moved to another street.
import ./network { Flow, Leg, Network }
import ./paths
import ./shortcuts { Survey, Traced }
import ./town { Town }

// A survey's shortcuts, each with the way that its drivers take.
pub type Ways {
  pub readonly survey: read Survey,
  all: Map<(Size, Size), Traced>,
  pub readonly listed: List<Traced>,
}

pub spec fn Ways.are_right(self, town: Town) -> Bool {
  @survey.is_right(town)
    and @listed.map(each => each.shortcut) == @survey.listed
    and (every each in @listed { each.is_drivable(town.network, @survey.flows) })
    and (every shortcut in @survey.all { @all.has(shortcut.trip()) })
    and every trip, each in @all {
      each.shortcut.trip() == trip
        and @survey.all.has(each.shortcut)
        and each.is_drivable(town.network, @survey.flows)
    }
}

pub spec fn Ways.are_todays(self, town: Town) -> Bool {
  @are_right(town) and @survey.flows == town.network.flows_today()
}

fn Ways.new(town: Town, survey: Survey, all: [Traced]) -> Ways {
  from survey
  proved require survey.is_right(town), all.map(each => each.shortcut) == survey.all
  proved require every each in all { each.is_drivable(town.network, survey.flows) }
  claim result.survey == survey and result.are_right(town)

  Ways {
    survey,
    all: Map.of(all, each => (each.shortcut.trip(), each)),
    listed: all.filter(each => not each.shortcut.is_minor(survey.threshold)),
  }
}

pub fn ways_today(town: Town, survey: Survey) -> Ways {
  proved require survey.is_right(town)
  claim result.survey == survey and result.are_right(town)

  Ways(town, survey, shortcuts.with_legs(town, survey.flows, survey.all))
}

pub fn ways_after(town: Town, today: Ways, survey: Survey) -> Ways {
  from survey
  proved require today.are_todays(town), survey.is_right(town)
  claim result.survey == survey and result.are_right(town)

  var all = List<Traced>()
  for fastest in shortcuts.with_legs(town, survey.flows, survey.all) {
    all.push(match today.all.get(fastest.shortcut.trip()) {
      some(before) => way_taken(town.network, survey.flows, before, fastest)
      none => fastest
    })
  }

  Ways(town, survey, all)
}

// Where two ways tie, drivers have no reason to leave the one that they take today.
fn way_taken(network: Network, flows: [Flow], before: Traced, fastest: Traced) -> Traced {
  proved require before.is_drivable(network, network.flows_today()),
    fastest.is_drivable(network, flows)
  claim result.shortcut == fastest.shortcut and result.is_drivable(network, flows)

  is_still_open = before.legs.all(leg => flows[leg.block].allows(leg.is_forward))
  if not is_still_open or before.shortcut != fastest.shortcut { return fastest }
  proof paths.still_leads(
    network,
    network.flows_today(),
    flows,
    before.legs,
    before.shortcut.from,
    before.shortcut.to,
  )
  before
}

// `moved` holds the way that drivers take today. `opened` is a trip that isn't listed today.
pub type Outcome = unchanged | moved(List<Leg>) | opened

pub fn outcome(town: Town, today: Ways, after: Traced) -> Outcome {
  proved require today.are_todays(town)
  proved require town.entrances.has(after.shortcut.from), town.entrances.has(after.shortcut.to)
  claim (result == :opened) == not after.shortcut.is_listed(
    town.network,
    town.network.flows_today(),
    today.survey.threshold,
  )
  claim match result {
    :unchanged => today.all.get(after.shortcut.trip()) == after
    :moved(legs) => today.all.get(after.shortcut.trip())?.legs == legs
    :opened => true
  }

  before = today.all.get(after.shortcut.trip()) else return :opened
  proof shortcuts.minor_just_if_not_listed(
    town, today.survey.flows, before.shortcut, today.survey.threshold,
  )
  if before.shortcut.is_minor(today.survey.threshold) { return :opened }
  if before == after { :unchanged } else { :moved(before.legs) }
}

// How many of today's listed shortcuts are trips on which no drive beats the main road any more.
pub fn count_cured(town: Town, survey_today: Survey, survey_after: Survey) -> Size {
  proved require survey_today.is_right(town), survey_after.is_right(town)
  claim result
    == survey_today.listed.count(each => not each.is_tempting(town.network, survey_after.flows))

  trips_left = Set.of(survey_after.all.map(shortcut => shortcut.trip()))
  prove every each in survey_today.listed {
    trips_left.has(each.trip()) == shortcuts.has_trip(survey_after.all, each.from, each.to)
  }

  prove every each in survey_today.listed {
    trips_left.has(each.trip()) == each.is_tempting(town.network, survey_after.flows)
  }

  survey_today.listed.count(each => not trips_left.has(each.trip()))
}

// The residential blocks that some trip's shortcut uses under a scheme, and doesn't use today.
pub fn blocks_moved_to(network: Network, today: Ways, after: Ways) -> List<Size> {
  var taken_up = Set<Size>()
  for trip, way in after.all {
    for leg in way.legs {
      if not today.uses(trip, leg.block) { taken_up.add(leg.block) }
    }
  }

  taken_up.keys().filter(block => network.blocks[block].kind == :residential).sorted()
}

fn Ways.uses(self, trip: (Size, Size), block: Size) -> Bool {
  @all.get(trip) is some(way) and way.legs.any(leg => leg.block == block)
}
