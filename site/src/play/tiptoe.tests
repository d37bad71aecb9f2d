// Plays every house's power cut by ear, as someone would who shuts each door behind them.
import random
import ../acoustics/hearing
import ../acoustics/transmission { Fabric }
import ../house/architect
import ../house/building { Building, HouseNumber }
import ../music/player { Player }
import ../neighbors/beds
import ../neighbors/disturbance
import ../neighbors/slumber { Sleep }
import ./notebook { Notebook }
import ./walker { Intent, Walker }

data Prowl {
  house: Building,
  fabric: Fabric,
  walker: Walker,
  shuts_doors: Bool,
  open_doors: Set<Size> = Set(),
  notes: Notebook = Notebook(),
  noisy_beds: List<Size> = [],
  sleepers: [Sleep; 3] = [:snoring; 3],
}

fn Prowl.let_pass(edit self, time: Duration) {
  for i, bed in @house.beds {
    has_visitor = @house.share_room(@walker.cell, bed)
    @sleepers[i] = @sleepers[i].after(Size(time.micros()), @noisy_beds.has(bed), has_visitor)
  }
}

// It takes three seconds to turn to a door and work it.
fn Prowl.use_door(edit self, door: Size) {
  @let_pass(3s)
  if @open_doors.has(door) { @open_doors.swap_remove(door) } else { @open_doors.add(door) }
  @noisy_beds =
    @house.beds.filter(bed => disturbance.is_disturbed(@house, @fabric, @open_doors, bed))
}

fn Prowl.look_for(edit self, player: Player) {
  var arrivals = hearing.listen(@house, @fabric, @open_doors, @walker.cell)
  for _ in 0..1200 {
    if @notes.found.has(player) { return }
    highs = arrivals.first_where(it => it.voice == :player(player) and it.band == :high) else return
    before = copy @walker
    @walker.heading = highs.heading(@house, @walker.feet)
    @walker.advance(@house, @open_doors, Intent { forward: 1.0 }, 0.1)
    @let_pass(100ms)
    @notes.visit(@house, @walker.cell)

    has_crossed = @walker.cell != before.cell
    is_stopped = (@walker.feet - before.feet).length() < 0.1
    if not has_crossed and not is_stopped { continue }
    if has_crossed {
      @walker.heading = (@house.center(before.cell) - @walker.feet).heading()
    }

    if @walker.door_in_reach(@house)?.door is some(door) {
      is_wanted = if @open_doors.has(door) { @shuts_doors and has_crossed } else { not has_crossed }
      if is_wanted { @use_door(door) }
    }

    arrivals = hearing.listen(@house, @fabric, @open_doors, @walker.cell)
  }
}

fn woken_in(number: HouseNumber, shuts_doors: Bool = true) -> Int {
  house = beds.made_up(architect.design(number))
  var prowl = Prowl { fabric: Fabric.of(house.layout), walker: Walker(house), house, shuts_doors }
  var order = Player.all.list(), rng = random.new(number)
  rng.shuffle(edit order)
  for player in order { prowl.look_for(player) }
  expect prowl.notes.is_complete()
  prowl.sleepers.count(sleeper => sleeper == :awake)
}

test "every house's power cut can be finished on foot with nobody woken" {
  set_time_limit(10m)
  third = each(0..3)
  for number in 333 * third + 1..=333 * (third + 1) { expect woken_in(number) == 0 }
}

test "someone who leaves the doors open does wake the neighbors" {
  expect woken_in(12, shuts_doors: false) >= 2
}
