// What the page tests share.
import test_tabs { BoundingBox, BrowserTab, css, open_blank_tab, open_tab, wait }
import ./music { Beat, Note }
import ./speaker { SoundState, Speaker }
import ./tune { Part }

pub data FakeSpeaker { works: Bool = true, has_stopped: Bool = false }

pub FakeSpeaker is Speaker {
  fn wake(self) -> SoundState {
    if @works { :running } else { :missing }
  }

  fn is_allowed(self) -> Bool { true }

  fn is_ready(self, _gap: Duration) -> Bool { not @has_stopped }

  fn play(self, _beat: Beat, _gap: Duration?) {}

  fn begin_afresh(self) {}

  fn drop_unheard(self) {}
}

// Adds 7 coins on each beat, into piles of 4, 3, 2, 4 and 2, in C major pentatonic. The melody
// follows every pile, and the bass holds its notes and follows the bags and up.
pub fn open_sevens() -> BrowserTab {
  voices = "on-each-012345678.off-hold-12345678.on-hold-2345678"
  open_tab("/?tune=4-3-2-4-2.7.0.c.major_pentatonic.320.drums.{voices}")
}

// Pocket money is open, and its cards are ready.
pub fn open_phone() -> BrowserTab {
  tab = open_blank_tab()
  tab.add_touch_screen()
  tab.resize(390, 844)
  tab.visit("/")
  wait(100ms)
  tab
}

// This is Elevenses' link, with its field for the drums as it's given.
pub fn elevenses(drums: Str) -> Text {
  voices = "on-each-012345678.off-hold-12345678.on-hold-2345678"
  "/?tune=10-10-10.11.0.a.minor_pentatonic.440.{drums}.{voices}"
}

// The drums that the cave names, from the coins up.
pub fn named_drums(tab: BrowserTab) -> Text {
  tab.texts(css(".pile:not(.top) .drum small")).reversed().join(" ")
}

// The beats that have reached the speaker, apart from the rest that a pause sends.
pub fn heard() -> List<Beat> {
  Speaker.play.calls
    .map(call => call.args.beat)
    .filter(beat => beat != Beat { notes: [], strikes: [] })
}

pub fn struck_pitches(beats: [Beat], part: Part) -> List<Int> {
  beats
    .flat_map(beat => beat.notes.filter(note => note.part == part and note.is_struck))
    .map(note => note.pitch)
}

// The notes that a voice began in these beats. It's what the tests check `line_after` against, so
// it mustn't call that.
pub fn line_in(beats: [Beat], part: Part) -> List<Note> {
  var line = List<Note>()
  for i, beat in beats {
    if beat.note_for(part) is some(note) and (note.is_struck or i == 0) { line.push(note) }
  }

  line
}

pub fn text_of(tab: BrowserTab, selector: Str) -> Text { tab.texts(css(selector)).join(" | ") }

pub fn add_handfuls(tab: BrowserTab, count: Int) {
  for _ in 0..count { tab.click("Add one handful") }
}

pub fn enter(tab: BrowserTab, field: Str, text: Str) {
  tab.type(field, text)
  tab.press_in(field, "enter")
}

pub fn jump(tab: BrowserTab, count: Str) {
  tab.type("Jump to any count", count)
  tab.click("Jump")
}

pub fn middle_of(tab: BrowserTab, target: Str) -> (F64, F64) {
  box = tab.bounding_box(target)
  (box.x + box.width / 2.0, box.y + box.height / 2.0)
}

// Scrolls the page as near as it will go to having the target this far down the window.
pub fn scroll_until(tab: BrowserTab, target: Str, is_at: F64) {
  tab.scroll_by(css("main"), 0.0, middle_of(tab, target).1 - is_at)
}

pub type Pointer = mouse | finger

// Presses whatever is now at this point of the window.
pub fn Pointer.press(self, tab: BrowserTab, point: (F64, F64)) {
  page = tab.bounding_box(css("main"))
  (x, y) = (point.0 - page.x, point.1 - page.y)
  if self == :finger { return tab.finger_down(css("main"), x, y) }
  tab.point_at(css("main"), x, y)
  tab.pointer_down()
}

pub fn Pointer.release(self, tab: BrowserTab) {
  if self == :finger { tab.finger_up() } else { tab.pointer_up() }
}

pub fn Pointer.click(self, tab: BrowserTab, point: (F64, F64)) {
  @press(tab, point)
  @release(tab)
}

// A finger goes `down` the window, or up if that's negative. It may wander a few pixels to one side
// before it sets off, and then end up off to one side by `slant`.
pub data Swipe { down: F64, wander: F64 = 0.0, slant: F64 = 0.0 }

// It begins halfway down a box, and a share of the way `across` it.
pub fn Swipe.make(self, tab: BrowserTab, from: BoundingBox, across: F64) {
  page = tab.bounding_box(css("main"))
  (x, y) = (from.x - page.x + from.width * across, from.y - page.y + from.height / 2.0)
  tab.finger_down(css("main"), x, y)
  tab.finger_move(css("main"), x + @wander, y)
  tab.finger_move(css("main"), x + @slant, y + @down)
  tab.finger_up()
}
