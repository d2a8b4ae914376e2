#!/usr/bin/env python3
"""Runs the largest wide search in the built page, while it plays at its fastest tempo.

It goes by the real clock, so run it on a machine that's otherwise quiet:

    stet build && SITE=site/tmp/site slow/search.py
"""
import json
import sys
import unittest
from pathlib import Path

sys.path.append(str(Path(__file__).parents[1] / "test"))
from shared.chromium import report_from

SCRIPT = Path(__file__).with_suffix(".js")


class LargestSearch(unittest.TestCase):
    def search(self, sizes, piles, has_worker):
        report = report_from(
            f"const has_worker = {json.dumps(has_worker)}\n" + SCRIPT.read_text("utf-8"),
            f"{sizes}.9.{'7' * 1000}.c.major.600.drums.on-hold-{piles}.on-each-345.on-hold-78",
            timeout=400)
        starts = report["starts"]
        gaps = [round(later - earlier, 6) for earlier, later in zip(starts, starts[1:])]
        print(f"{sizes}, worker {has_worker}: {report['seconds']:.0f} s, {len(starts)} beats, "
              f"held up for {report['longest_hold']:.0f} ms at most")

        self.assertEqual(report["outcome"], "The dragon tried 9,999 handfuls.")
        self.assertEqual([gap for gap in gaps if gap != 0.1], [])
        self.assertAlmostEqual(len(starts), report["seconds"] * 10, delta=3)
        self.assertLess(report["longest_hold"], 150)
        return report["finds"]

    def test_the_music_keeps_time_and_the_finds_are_the_same_with_no_worker(self):
        tune = "4-2-3-3-3-2-2-2", "012345678"
        self.assertEqual(self.search(*tune, True), self.search(*tune, False))

    def test_so_it_does_when_most_handfuls_have_to_be_heard_to_the_end(self):
        # The melody follows only the two lowest piles, so its few lines never fill the twelve.
        tune = "3-3-2", "01"
        self.assertEqual(self.search(*tune, True), self.search(*tune, False))


unittest.main()
