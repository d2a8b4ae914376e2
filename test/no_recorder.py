#!/usr/bin/env python3
"""Presses Save sound in a browser that can't record. A page test can't take a part out of Chromium."""
import unittest

from shared.chromium import open_tab


class NoRecorder(unittest.TestCase):
    def test_the_page_says_that_it_couldnt_record(self):
        with open_tab("delete window.OfflineAudioContext", 1440, 800, is_phone=False) as tab:
            tab.ask("clickButton('Save sound')")
            tab.wait_for("texts('.toast').length")
            toast = tab.ask("texts('.toast')[0]")

        # The cross is the button that closes it.
        self.assertEqual(toast, "This browser couldn't record the phrase.×")


unittest.main()
