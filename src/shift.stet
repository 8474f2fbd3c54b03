// One shift of work. It puts the artist, the traffic and the potholes together, and knows nothing
// about the screen or the real time.
import random
import ./arrivals { Arrivals, Flow }
import ./artist { Artist, Direction }
import ./conditions { Conditions }
import ./foresight
import ./potholes { CannotLay, Potholes, Spot, is_one_laid, is_ticked, takes_tile }
import ./road { Cell }
import ./timing { ticks_per_second }
import ./traffic {
  CannotCone, Traffic, can_bring_cone, has_room_for_cone, is_a_tick_later, is_in_reach,
  is_oldest_brought, is_one_lifted, is_one_placed,
}

const shift_ticks = 240 * ticks_per_second
const rush_hour_ticks = 60 * ticks_per_second

// The traffic gets this head start, so that the street isn't empty at first.
const warm_up_ticks = 200

// After the artist has packed up, the traffic runs on until the last wet tile is set or ruined.
pub type Phase = working | packed_up | over

pub type Action = step(Direction) | lay_tile | use_cone | bring_cone

// Something to tell the player.
pub type Notice =
  | out_of_tiles
  | cannot_lay(CannotLay)
  | cannot_cone(CannotCone)
  | near_miss
  | tile_ruined
  | picture_whole

pub type Shift {
  pub readonly conditions: Conditions = Conditions {},
  pub readonly potholes: Potholes,
  pub readonly traffic: Traffic,
  pub readonly artist: Artist = Artist.new(),
  pub readonly phase: Phase = :working,
  pub readonly ticks: Size = 0,
  pub readonly tiles_ruined: Size = 0,
  pub readonly near_misses: Size = 0,
  arrivals: Arrivals,
}
  claim if @phase is :working { @ticks < 4 * 60 * 20 }
  claim if @phase is :over {
    every spot in @potholes.spots { spot.tile is not :wet(_) }
  }
  claim if @phase is :packed_up { @traffic.cones.is_empty() }

  // Every shift ends within eight seconds of the four minutes, or sixteen in rain, since no tile is
  // wet for longer.
  claim if @phase is not :over { @ticks < last_tick(@conditions) }
  claim every spot in @potholes.spots {
    if spot.tile is :wet(left) { @ticks + left < last_tick(@conditions) }
  }

  claim every method { @conditions == old @conditions }

  // The artist is never left under a car, so no tile is laid under one.
  claim every car in @traffic.cars { not car.covers(@artist.cell) }

  // Tiles come only from the curb.
  claim every method { @artist.tiles <= (old @artist).tiles or @artist.cell.y == 16 }

  // However the artist gets there, the curb gives them a full load.
  claim every method {
    if (old @artist).cell.y != 16 and @artist.cell.y == 16 { @artist.tiles == 8 }
  }

spec fn last_tick(conditions: Conditions) -> Int {
  if conditions.has_rain { 5120 } else { 4960 }
}

pub fn Shift.seconds_left(self) -> Int {
  if @phase is :working { (shift_ticks - @ticks).ceil_div(ticks_per_second) } else { 0 }
}

// Only an artist who mends the whole street has time to spare.
pub fn Shift.seconds_to_spare(self) -> Int {
  // A street whose last tile sets after time is up gets no bonus, and no penalty.
  claim result >= 0
  claim if @ticks >= 4800 { result == 0 }

  if @potholes.are_all_mended() { max(shift_ticks - @ticks, 0) / ticks_per_second } else { 0 }
}

pub fn Shift.flow(self) -> Flow { flow_at(@ticks, @conditions) }

fn flow_at(ticks: Int, conditions: Conditions) -> Flow {
  if conditions.is_all_rush_hour or ticks >= shift_ticks - rush_hour_ticks {
    :rush_hour
  } else {
    :steady
  }
}

// The same seed gives the same potholes, and the same cars until a cone disturbs them.
pub fn Shift.new(seed: u64, conditions: Conditions = Conditions {}) -> Shift {
  claim result.conditions == conditions

  var rng = random.new(seed)
  potholes = Potholes.scattered(edit rng)
  var arrivals = Arrivals.new(rng, conditions.has_trucks), traffic = Traffic.new()
  for _ in 0..warm_up_ticks {
    arrivals.tick(edit traffic, flow_at(0, conditions))
    traffic.tick()
  }

  Shift { conditions, potholes, traffic, arrivals }
}

pub fn Shift.act(edit self, action: Action) -> Notice? {
  // Nothing that the player does can harm a tile or hurry it. A new one goes underfoot, and comes
  // out of what they carry.
  claim @potholes.spots.size == (old @potholes).spots.size
  claim every i in 0..@potholes.spots.size {
    spec before = (old @potholes).spots[i]
    @potholes.spots[i] == before
      or (action is :lay_tile
        and before.tile is :bare | :ruined
        and @potholes.spots[i]
          == Spot { ..before, tile: :wet(@conditions.setting_ticks(before.picture)) }
        and before.cell == @artist.cell
        and @artist.tiles == (old @artist).tiles - 1)
  }

  claim if old @phase is not :working { @potholes == old @potholes }

  // An action takes no time and moves no car, and the artist goes one cell at most.
  claim @ticks == old @ticks and @phase == old @phase and @traffic.cars == (old @traffic).cars
  spec stood = (old @artist).cell
  claim (@artist.cell.x - stood.x).abs() + (@artist.cell.y - stood.y).abs() <= 1

  // Only a car or the edge of the street blocks a step.
  spec can_act = old @phase is :working and (old @artist).ticks_to_recover == 0
  claim if can_act and action is :step(direction) {
    every next: Cell {
      if next.x == stood.x + direction.dx and next.y == stood.y + direction.dy {
        @artist.cell == next or @traffic.covers(next)
      }
    }
  }

  claim @artist.ticks_to_recover == (old @artist).ticks_to_recover

  // A tile is laid whenever it can be, and the artist loses one in no other way.
  spec carried = (old @artist).tiles
  spec spots = (old @potholes).spots
  claim if @artist.tiles < carried { is_one_laid(spots, @potholes.spots, stood) }
  claim if can_act and action is :lay_tile and carried > 0 and takes_tile(spots, stood) {
    is_one_laid(spots, @potholes.spots, stood)
  }

  // Only the two cone keys touch the cones.
  spec cones = (old @traffic).cones
  claim if action is :step(_) | :lay_tile { @traffic.cones == cones }

  // A cone goes down only underfoot, and comes up only from within reach.
  claim if action is :use_cone {
    @traffic.cones == cones
      or is_one_placed(cones, @traffic.cones, @artist.cell)
      or is_one_lifted(cones, @traffic.cones, @artist.cell)
  }

  // The cone key lifts one if it can, and otherwise puts one down if the rules allow.
  claim if can_act and action is :use_cone {
    if any cone in cones { is_in_reach(cone, stood) } {
      is_one_lifted(cones, @traffic.cones, stood)
    } else if has_room_for_cone(old @traffic, stood) {
      is_one_placed(cones, @traffic.cones, stood)
    }
  }

  // The oldest cone is brought just when the rules allow, and otherwise the player is told. Nothing
  // else changes.
  claim if action is :bring_cone {
    @artist == old @artist
      and @potholes == old @potholes
      and if can_act and can_bring_cone(old @traffic, stood) {
        is_oldest_brought(cones, @traffic.cones, stood) and result is none
      } else {
        @traffic.cones == cones
          and if can_act { result is some(:cannot_cone(_)) } else { result is none }
      }
  }

  if @phase is not :working or @artist.is_dazed() { return none }
  match action {
    :step(direction) => {
      if @artist.cell_toward(direction) is some(cell) and not @traffic.covers(cell) {
        @artist.move_to(cell)
      }
    }
    :lay_tile => {
      if @artist.tiles == 0 { return :out_of_tiles }
      @potholes.lay(@artist.cell, @conditions) catch reason { return :cannot_lay(reason) }
      @artist.use_tile()
    }
    :use_cone => if not @traffic.lift_cone(@artist.cell) {
      @traffic.place_cone(@artist.cell) catch reason { return :cannot_cone(reason) }
    }
    :bring_cone => @traffic.bring_cone(@artist.cell) catch reason { return :cannot_cone(reason) }
  }

  none
}

// Ends the work, whether or not time is up.
pub fn Shift.pack_up(edit self) {
  claim @potholes == old @potholes and @artist.tiles >= (old @artist).tiles
  claim @ticks == old @ticks and @traffic.cars == (old @traffic).cars
  claim @phase is not :working
  claim @artist.cell == (old @artist).cell or @artist.cell.y == 16

  if @phase is not :working { return }
  @phase = :packed_up
  @traffic.lift_all_cones()
  @artist.return_to_curb()
}

pub fn Shift.tick(edit self) -> Notice? {
  // Every tile gets one tick, under the wheels of the cars as they're next shown.
  claim @potholes.spots.size == (old @potholes).spots.size
  claim every i in 0..@potholes.spots.size {
    is_ticked((old @potholes).spots[i], @potholes.spots[i], @traffic.cars)
  }

  claim if old @phase is not :over { @ticks == old @ticks + 1 }

  // Work isn't cut short while there's time and something to mend.
  claim if old @phase is :working and @phase is not :working {
    @ticks == 4800 or every spot in @potholes.spots { spot.tile is :permanent }
  }

  claim if old @phase is not :working { @phase is not :working }

  // Nor is the player kept from the closing view once there's nothing to wait for.
  claim if @phase is not :over {
    any spot in @potholes.spots {
      if @phase is :working { spot.tile is not :permanent } else { spot.tile is :wet(_) }
    }
  }

  // Each car is driven just once between two looks at the tiles, even after packing up.
  claim if old @phase is not :over {
    is_a_tick_later((old @traffic).cars, @traffic.cars, @traffic.cones)
  }

  // Only a car that reaches the artist, or the end of the four minutes, sends them to the curb.
  spec stood = (old @artist).cell
  claim @artist.cell == stood
    or (@artist.cell.y == 16 and (@ticks == 4800 or @traffic.covers(stood)))

  // A dive costs three seconds and no tiles, and nothing else dazes the artist.
  claim @artist.tiles >= (old @artist).tiles
  claim if old @phase is :working and @ticks < 4800 {
    @artist.ticks_to_recover
      == if @traffic.covers(stood) { 60 } else { max((old @artist).ticks_to_recover - 1, 0) }
  }

  // The cones stay where the player put them until time is up.
  claim @traffic.cones == (old @traffic).cones or (@ticks == 4800 and @traffic.cones.is_empty())
  claim if old @phase is :over { @traffic == old @traffic and @phase is :over }

  if @phase is :over { return none }
  if @ticks + 1 == shift_ticks { @pack_up() }
  foresight.look_ahead(edit @traffic, @arrivals, later => flow_at(@ticks + later, @conditions))
  @arrivals.tick(edit @traffic, flow_at(@ticks, @conditions))
  @traffic.tick()
  @ticks += 1
  whole_before = @potholes.whole_pictures()
  ruined = @potholes.tick(@traffic.cars)
  @tiles_ruined += ruined
  if @potholes.are_all_mended() or (@phase is :packed_up and not @potholes.has_wet_tiles()) {
    @phase = :over
  }

  @artist.tick()
  if @traffic.covers(@artist.cell) {
    @artist.dive_for_curb()
    @near_misses += 1
    return :near_miss
  }

  if ruined > 0 { return :tile_ruined }
  if @potholes.whole_pictures() > whole_before { :picture_whole } else { none }
}
