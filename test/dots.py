#!/usr/bin/env python3
"""Measures the drums' dots on the score of the built page. A page test only sees each drum's rank,
which the style sheet turns into a size."""
import unittest

from shared.chromium import open_tab
from shared.sounds import DRUMS

MEASURER = """
const dots = () => Object.fromEntries([...document.querySelectorAll("[data-drum]")]
  .map(path => [path.dataset.drum, parseFloat(getComputedStyle(path).strokeWidth)]))
"""


def dots_from(tab, first_drum):
    """Chooses the first drum, and gives the width in pixels of each drum's dots."""
    tab.ask(f"setField('.first-drum select', '{first_drum}')")
    tab.wait_for(f"Object.keys(dots())[0] == '{first_drum}'")
    return tab.ask("dots()")


def open_song(tab, title):
    tab.ask(f"clickButton('{title}')")
    tab.wait_for(f"texts('.songs [aria-pressed=true]')[0] == '{title}'")


class Dots(unittest.TestCase):
    def test_on_a_phone_elevenses_has_bigger_dots_with_bigger_drums(self):
        with open_tab(MEASURER, 390, 844, is_phone=True) as tab:
            open_song(tab, "Elevenses")
            shaker, bongo, taiko = [dots_from(tab, drum) for drum in ["shaker", "bongo", "taiko"]]
        self.assertLess(shaker["shaker"], shaker["bongo"])
        self.assertEqual(bongo["bongo"], shaker["bongo"])
        self.assertLess(bongo["bongo"], bongo["conga"])
        self.assertLess(bongo["conga"], taiko["taiko"])
        self.assertLess(taiko["taiko"], taiko["thunder"])

    def test_at_any_width_each_drum_has_its_own_size_whichever_pile_strikes_it(self):
        drums = list(DRUMS.values())

        # The layout changes at 704 and at 1056.
        for width in [320, 390, 704, 705, 1056, 1057, 1440]:
            with self.subTest(width=width), open_tab(MEASURER, width, 844, width < 700) as tab:
                open_song(tab, "Binary stairs")
                all_eight = tab.ask("dots()")
                sizes = [all_eight[drum] for drum in drums]
                self.assertEqual(sizes, sorted(set(sizes)))
                if width > 704:
                    self.assertEqual(sizes, [2.5, 3.25, 4, 4.75, 5.5, 6.25, 7, 7.75])
                else:
                    self.assertEqual(sizes, [1.8, 2.22, 2.64, 3.06, 3.48, 3.9, 4.32, 4.74])

                open_song(tab, "Elevenses")
                for first_drum in drums[:6]:
                    self.assertLessEqual(dots_from(tab, first_drum).items(), all_eight.items())


unittest.main()
