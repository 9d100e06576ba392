// The streets as they are today. Junctions and blocks are known by their positions in the lists.

// It isn't a u32, since a number outside that type is refused with a range that starts at 0.
pub type Positive = Int
  where it >= 1, "must be at least 1", it <= 4294967295, "must be at most 4294967295"

pub type Meters = Positive
pub type Seconds = Positive

pub type Kind = main | residential

// Which way traffic can pass along a block. Forward is from its `from` to its `to`. A closed
// block has a planter halfway along it.
pub type Flow = two_way | forward | backward | closed

pub table Flow.allows(self, is_forward: Bool) -> Bool {
  :two_way  | _     => true
  :forward  | true  => true
  :backward | false => true
  _         | _     => false
}

pub table Flow.reversed(self) -> Flow {
  :two_way  => :two_way
  :forward  => :backward
  :backward => :forward
  :closed   => :closed
}

// `delay` is the seconds that a driver loses in passing through.
pub data Junction { name: Text, delay: u32 }

// The stretch of a street between two junctions.
pub data Block {
  street: Text,
  from: Size,
  to: Size,
  kind: Kind,
  meters: Meters,
  seconds: Seconds,
  homes: u32,
  flow: Flow,
}

// A residential block with no homes counts too, so that no driver is ever trapped in one.
pub fn Block.needs_access(self) -> Bool { @homes > 0 or @kind == :residential }

// A drive along the whole of one block.
pub data Leg { block: Size, is_forward: Bool }

// A bus or emergency route. One that's driven both ways has its legs in both directions.
pub data Route { name: Text, legs: List<Leg> }

// The vehicles a day that drive from one entrance to another, in that direction.
pub data Count { from: Size, to: Size, vehicles: u32 }

pub fn Count.trip(self) -> (Size, Size) { (@from, @to) }

pub data Network { junctions: List<Junction>, blocks: List<Block> }
  where every block in blocks { block.from < junctions.size and block.to < junctions.size }

pub fn Network.start_of(self, leg: Leg) -> Size {
  if leg.is_forward { @blocks[leg.block].from } else { @blocks[leg.block].to }
}

pub fn Network.end_of(self, leg: Leg) -> Size {
  if leg.is_forward { @blocks[leg.block].to } else { @blocks[leg.block].from }
}

pub fn Network.flows_today(self) -> List<Flow> {
  claim result.size == @blocks.size and every at, block in @blocks { result[at] == block.flow }

  @blocks.map(block => block.flow)
}

// The junctions where a residential street meets a main road.
pub fn Network.entrances(self) -> List<Size> {
  claim every junction in result { junction < @junctions.size }
  claim result.all_distinct(junction => junction)
  claim every junction in 0..@junctions.size {
    result.has(junction) == (@touches(junction, :main) and @touches(junction, :residential))
  }

  var entrances = List<Size>()
  for junction in 0..@junctions.size {
    if @touches(junction, :main) and @touches(junction, :residential) { entrances.push(junction) }
  }

  entrances
}

// The far ends of the trips on which a detour counts: every junction or dead end that a residential
// block touches. The entrances are among them.
pub spec fn Network.destinations(self) -> List<Size> {
  claim every junction in result { junction < @junctions.size }
  claim every junction in 0..@junctions.size {
    result.has(junction) == any block in @blocks {
      block.kind == :residential and (block.from == junction or block.to == junction)
    }
  }

  var destinations = List<Size>()
  for junction in 0..@junctions.size {
    if @touches(junction, :residential) { destinations.push(junction) }
  }

  destinations
}

pub fn Network.touches(self, junction: Size, kind: Kind) -> Bool {
  @blocks.any(block => block.kind == kind and (block.from == junction or block.to == junction))
}

pub fn Network.block_name(self, block: Block) -> Text {
  "{block.street} ({@junctions[block.from].name} - {@junctions[block.to].name})"
}
