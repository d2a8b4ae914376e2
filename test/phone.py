#!/usr/bin/env python3
"""Touches the built page on an emulated phone, with Chromium's real sound and its usual rule on when
that may start. A page test has a fake speaker, and its swipes never glide."""
import contextlib
import time
import unittest

from shared.chromium import open_tab
from shared.sounds import beats_of, name_of

LISTENER = """
const sounds = overhearSounds()
const hasBegun = ({ source, start }) => source.context.currentTime >= start
"""

# In Pocket money, 288 has E4, E3 and E2, and 297 has A4, E3 and E2.
AT_288 = sorted(["melody 64", "harmony 52", "bass 40", "shaker", "bongo", "conga", "tom"])
AT_297 = sorted(["melody 69", "harmony 52", "bass 40"])


class Phone(unittest.TestCase):
    def setUp(self):
        opened = contextlib.ExitStack()
        self.addCleanup(opened.close)
        self.tab = opened.enter_context(open_tab(LISTENER, 390, 844, is_phone=True))

    def box(self, selector):
        return self.tab.ask(f"document.querySelector('{selector}').getBoundingClientRect().toJSON()")

    def beat(self, number):
        score = self.box(".scrubber input")
        return score["x"] + 0.5 + (score["width"] - 1) * number / 64, score["y"] + 60

    def touch(self, *path):
        for number, (x, y) in enumerate(path):
            kind = "touchMove" if number else "touchStart"
            self.tab.send("Input.dispatchTouchEvent", type=kind, touchPoints=[{"x": x, "y": y}])
        self.tab.send("Input.dispatchTouchEvent", type="touchEnd", touchPoints=[])

    def drag(self, beats):
        self.touch(*[self.beat(number) for number in beats])

    def tap(self, selector):
        box = self.box(selector)
        self.touch((box["x"] + box["width"] / 2, box["y"] + box["height"] / 2))

    def total(self):
        return self.tab.ask("texts('#total')[0]")

    def heard(self):
        """Waits until all that has been sent to the speaker has begun, and gives it beat by beat."""
        self.tab.wait_for("sounds.length")
        sent = f"sounds.slice(0, {self.tab.ask('sounds.length')})"
        self.tab.wait_for(f"{sent}.every(hasBegun)")
        return beats_of(self.tab.ask(f"{sent}.map(describe)"))

    def test_a_first_tap_sounds_its_beat_and_play_goes_on_from_it(self):
        self.touch(self.beat(32))
        self.assertEqual((self.heard(), self.total()), ([AT_288], "288"))
        time.sleep(2)
        self.tap(".play")
        self.tab.wait_for(f"sounds.length > {len(AT_288)}")
        self.assertEqual(self.heard()[:2], [AT_288, AT_297])

    def test_a_first_drag_is_never_heard_and_play_begins_with_the_next_beat_alone(self):
        self.drag(range(33))
        time.sleep(2)
        self.assertEqual(self.total(), "288")
        self.tap(".play")
        self.assertEqual(self.heard()[0], AT_297)

    def test_once_sound_is_allowed_a_drag_sounds_each_beat_that_it_passes(self):
        self.drag(range(9))
        self.drag([20, *range(26, 33)])
        sounds = map(name_of, self.tab.ask("sounds.map(describe)"))

        # The digit sums of 234 to 288 are 5, 5, 4, 6, 6, 8 and 2.
        self.assertEqual([sound for sound in sounds if sound.startswith("melody")],
                         [f"melody {pitch}" for pitch in [72, 72, 69, 74, 74, 79, 64]])

    def test_a_finger_that_stops_the_page_from_gliding_goes_to_no_beat(self):
        self.tab.ask("""addEventListener("touchstart", touch => {
          window.is_caught = touch.target.matches(".scrubber input") && !touch.cancelable
        }, { passive: false })""")

        # On a busy machine, the glide may be over before the finger lands.
        for beat in range(1, 21):
            self.tab.ask("scrollTo(0, 0)")
            before, (x, y) = self.total(), self.beat(beat)
            self.touch(*[(x, y - 40 * step) for step in range(4)])
            self.touch(self.beat(beat))
            if self.tab.ask("is_caught"):
                return self.assertEqual(self.total(), before)
        self.fail("the page was never caught gliding")


unittest.main()
