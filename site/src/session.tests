// Works the controls in any order, and compares the page with a model that only keeps a total.
import test_tabs { BrowserTab, css, open_tab, wait }
import ./drums { Drum }
import ./helpers { FakeSpeaker, enter, heard, text_of }
import ./speaker { Speaker }

with test_tabs, Speaker = FakeSpeaker {}

type Coins = Int where 1 <= it <= 60
type StackSize = Int where 2 <= it <= 5

type Step =
  | forward
  | back
  | rewind
  | seek(BeatsPlayed)
  | jump(u16)
  | jump_to_start
  | handful(Coins)
  | stack(StackSize)
  | first_drum(Drum)
  | play_or_pause
  | wait_a_beat
  | undo
  | redo

type Steps = List<Step> where it.size <= 12

// `origin` is the count before the phrase on the score.
data Place {
  stack: Int = 4,
  handful: Int = 7,
  start: Int = 0,
  origin: Int = 0,
  total: Int = 0,
  first_drum: Drum = :shaker,
}

data Sound { melody: Int, strikes: List<Drum> }

data Model {
  place: Place = Place {},
  undoable: List<Place> = [],
  redoable: List<Place> = [],
  is_playing: Bool = false,
  sounds: List<Sound> = [],
}

// These are from the top down. Three stacks make a bag, and two bags a chest.
fn Place.piles(self) -> List<Int> {
  stacks = @total / @stack
  [stacks / 6, stacks / 3 % 2, stacks % 3, @total % @stack]
}

// These are the drums of the coins, the stacks and the bags.
table drums_from(first: Drum) -> List<Drum> {
  :shaker => [:shaker, :bongo, :conga]
  :bongo  => [:bongo, :conga, :tom]
  :conga  => [:conga, :tom, :kick]
  :tom    => [:tom, :kick, :taiko]
  :kick   => [:kick, :taiko, :thunder]
  else    => [:taiko, :thunder, :gong]
}

fn Place.sound(self) -> Sound {
  up_and_down = [60, 62, 64, 67, 69, 72, 74, 76, 79, 81, 84, 81, 79, 76, 74, 72, 69, 67, 64, 62]
  before = @total - @handful
  var strikes = List<Drum>()
  for level, coins in [@stack, @stack * 3, @stack * 6] {
    if before >= 0 and @total % coins < before % coins {
      strikes.push(drums_from(@first_drum)[level])
    }
  }

  Sound { melody: up_and_down[@piles().sum() % 20], strikes }
}

fn Model.add_handful(edit self) {
  if @place.total == @place.origin + 64 * @place.handful { @place.origin = @place.total }
  @place.total += @place.handful
  @sounds.push(@place.sound())
}

fn Model.sound_if_paused(edit self) {
  if not @is_playing { @sounds.push(@place.sound()) }
}

fn Model.remember(edit self) {
  @undoable.push(@place)
  @redoable.clear()
}

fn Model.jump(edit self, count: Int) {
  landing = Place { ..@place, start: count, origin: count, total: count }
  if landing != @place { @remember() }
  @place = landing
  @sound_if_paused()
}

fn Model.follow(edit self, step: Step) {
  match step {
    :forward => {
      @is_playing = false
      @add_handful()
    }
    :back => {
      @is_playing = false
      if @place.total < @place.handful { return }
      @place.total -= @place.handful
      @place.origin = min(@place.origin, @place.total)
      @sound_if_paused()
    }
    :rewind => @place = Place { ..@place, origin: @place.start, total: @place.start }
    :seek(beat) => {
      // A slider that doesn't move sends no event.
      if @place.total == @place.origin + beat * @place.handful { return }
      @place.total = @place.origin + beat * @place.handful
      @sound_if_paused()
    }
    :jump(count) => @jump(count)
    :jump_to_start => @jump(@place.start)
    :handful(handful) => if handful != @place.handful {
      @remember()
      @place = Place { ..@place, handful, origin: @place.total }
    }
    :stack(stack) => if stack != @place.stack {
      @remember()
      @place.stack = stack
    }
    :first_drum(drum) => if drum != @place.first_drum {
      @remember()
      @place.first_drum = drum
    }
    :play_or_pause => {
      @is_playing = not @is_playing
      if @is_playing { @add_handful() }
    }
    :wait_a_beat => if @is_playing { @add_handful() }
    :undo => if @undoable.pop() is some(earlier) { @redoable.push(replace(edit @place, earlier)) }
    :redo => if @redoable.pop() is some(later) { @undoable.push(replace(edit @place, later)) }
  }
}

fn perform(tab: BrowserTab, step: Step, place: Place) {
  match step {
    :forward => tab.click("Add one handful")
    :back => tab.press_in("How it works", ",")
    :rewind => tab.click("Back to the start")
    :seek(beat) => tab.type("Beat of this phrase", "{beat}")
    :jump(count) => enter(tab, "Jump to any count", "{count}")
    :jump_to_start => enter(tab, "Jump to any count", "{place.start}")
    :handful(handful) => enter(tab, "Number of coins in a handful", "{handful}")
    :stack(stack) => enter(tab, "Number of coins in a stack", "{stack}")
    :first_drum(drum) => tab.type("First drum", drum.name)
    :play_or_pause => {
      tab.click(css(".play"))
      wait(10ms)
    }
    :wait_a_beat => wait(1s)
    :undo => tab.press_in("How it works", "ctrl+z")
    :redo => tab.press_in("How it works", "ctrl+shift+z")
  }
}

fn expect_the_model(steps: [Step]) {
  tab = open_tab("/?tune=4-3-2.7.0.c.major_pentatonic.60.drums.on-each-0123.off-each-.off-each-")
  var model = Model {}
  for step in steps {
    perform(tab, step, model.place)
    model.follow(step)
    place = model.place
    expect text_of(tab, "#total") == place.total.with_commas()
    expect tab.texts(css(".amount b")) == place.piles().map(amount => amount.with_commas())
    expect tab.texts(css(".struck small")).reversed()
      == place.sound().strikes.map(it => Text(it.name))
    expect tab.value("Beat of this phrase") == "{(place.total - place.origin) / place.handful}"
    expect heard().map(beat => Sound { melody: beat.notes[0].pitch, strikes: beat.strikes })
      == model.sounds
  }
}

test "whatever is pressed, the piles, notes and drums are those of the total" (steps: Steps) {
  set_time_limit(2m)
  expect_the_model(steps)
}

test "that's so when the tune is changed and brought back as it plays past the end of a phrase" {
  expect_the_model([
    :seek(0), :seek(63), :play_or_pause, :stack(5), :wait_a_beat, :handful(29), :wait_a_beat,
    :jump(1000), :wait_a_beat, :undo, :undo, :wait_a_beat, :redo, :seek(3), :wait_a_beat, :rewind,
    :back, :stack(5), :undo, :jump(3), :back, :redo,
  ])
}

test "and when drums are chosen and taken back as it plays" {
  expect_the_model([
    :seek(2), :first_drum(:tom), :play_or_pause, :wait_a_beat, :first_drum(:gong), :jump(24),
    :first_drum(:gong), :wait_a_beat, :stack(5), :undo, :undo, :undo, :wait_a_beat, :redo, :back,
  ])
}
