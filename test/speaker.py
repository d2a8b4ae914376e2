#!/usr/bin/env python3
"""Works the built page in Chromium, and checks each sound that its real speaker starts.

A page test can't do this, since it only sees what a fake speaker is given. What's expected here is
worked out from the total by plain division.
"""
import json
import random
import unittest
from pathlib import Path

from shared.chromium import report_from
from shared.sounds import DRUMS, beats_of, name_of, times_of

LISTENER = Path(__file__).parent / "speaker" / "listener.js"

# The pitch of each of a voice's steps in D major pentatonic.
PITCHES = {
    "melody": [62, 64, 66, 69, 71, 74, 76, 78, 81, 83, 86],
    "harmony": [50, 52, 54, 57, 59, 62, 64, 66, 69, 71, 74],
    "bass": [38, 40, 42, 45, 47, 50],
}

# There are eight piles of two, and each voice follows those from this level up. Only the bass holds
# its notes.
HANDFUL = 37
LOWEST_PILE = {"melody": 0, "harmony": 3, "bass": 7}
LINK = (f"2-2-2-2-2-2-2-2.{HANDFUL}.0.d.major_pentatonic.600.drums"
        ".on-each-012345678.on-each-345678.on-hold-78")
SCORE = ".scrubber input"


def pitch_at(total, voice):
    piles = [total // 2**level % 2 for level in range(8)] + [total // 2**8]
    up_and_down = PITCHES[voice] + PITCHES[voice][-2:0:-1]
    return up_and_down[sum(piles[LOWEST_PILE[voice]:]) % len(up_and_down)]


def expected_at(total, is_first=False):
    """The sounds that start as the hoard reaches this total."""
    before = total - HANDFUL
    sounds = [drum for level, drum in enumerate(DRUMS.values())
              if before >= 0 and total % 2**(level + 1) < before % 2**(level + 1)]
    for voice in PITCHES:
        is_held = voice == "bass" and before > 0 and pitch_at(total, voice) == pitch_at(before, voice)
        if is_first or not is_held:
            sounds.append(f"{voice} {pitch_at(total, voice)}")
    return sorted(sounds)


def expected_run(start, beats):
    return [expected_at(start + beat * HANDFUL, is_first=beat == 1) for beat in range(1, beats + 1)]


def listen(*steps):
    return listen_and_watch(*steps)[0]


def listen_and_watch(*steps):
    """Takes the steps that listener.js describes. Returns the sounds that they led to, and what the
    page showed after each."""
    script = f"const steps = {json.dumps(steps)}\n" + LISTENER.read_text("utf-8")
    report = report_from(script, LINK)
    assert all(sound["is_audible"] for sound in report["sounds"]), "a sound couldn't be heard"
    return report["sounds"], report["places"]


class RealSpeaker(unittest.TestCase):
    @classmethod
    def setUpClass(cls):
        cls.played = listen(["click", "Play"], ["wait", 6950], ["click", "Pause"], ["wait", 1000])

    def test_play_starts_each_note_and_each_carrys_drum_once(self):
        self.assertEqual(beats_of(self.played), expected_run(0, 70))
        self.assertLessEqual(set(DRUMS.values()), set(map(name_of, self.played)))

    def test_the_beats_are_evenly_spaced_and_sent_just_ahead(self):
        times = times_of(self.played)
        for earlier, later in zip(times, times[1:]):
            self.assertAlmostEqual(later - earlier, 0.1)
        for sound in self.played:
            self.assertTrue(0 < sound["start"] - sound["sent"] < 0.15, sound)

    def test_a_note_rings_until_its_voices_next_one_or_the_pause(self):
        pause = times_of(self.played)[-1] + 0.1
        for voice in PITCHES:
            notes = [sound for sound in self.played if name_of(sound).startswith(voice)]
            for note, end in zip(notes, times_of(notes)[1:] + [pause], strict=True):
                self.assertAlmostEqual(note["damped"], end)

    def test_after_a_stall_no_beat_is_skipped_or_hurried(self):
        sounds = listen(["click", "Play"], ["wait", 250], ["stall", 5000], ["wait", 250])
        self.assertEqual(beats_of(sounds), expected_run(0, 6))
        times = times_of(sounds)
        gaps = [round(later - earlier, 6) for earlier, later in zip(times, times[1:])]
        self.assertEqual(gaps, [0.1, 0.1, 5.05, 0.1, 0.1])

    def test_no_beat_is_lost_while_the_sound_card_has_stopped(self):
        sounds, places = listen_and_watch(
            ["click", "Play"], ["wait", 250], ["card_speed", 0], ["wait", 6000],
            ["card_speed", 1], ["wait", 1000])
        beats = int(places[-1]["total"]) // HANDFUL
        self.assertEqual(len(beats_of(sounds)), beats)
        self.assertEqual(beats_of(sounds), expected_run(0, beats))
        self.assertGreater(beats, 12)

    def test_however_the_clocks_part_each_beat_sounds_once_and_soon_and_none_is_hurried(self):
        dice, steps = random.Random(1), [["click", "Play"]]
        for _ in range(40):
            steps += [["card_speed", dice.choice([0, 0.5, 0.99, 1, 1.01, 1.5])],
                      ["stall", dice.choice([0, 0, 30, 80, 3000])],
                      ["wait", dice.randrange(2500)]]
        steps += [["card_speed", 1], ["wait", 500], ["wait", 1000]]
        sounds, places = listen_and_watch(*steps)
        earlier, beats = [int(place["total"]) // HANDFUL for place in places[-2:]]

        self.assertEqual(len(beats_of(sounds)), beats)
        self.assertEqual(beats_of(sounds), expected_run(0, beats))
        for sound in sounds:
            self.assertTrue(0 < round(sound["start"] - sound["sent"], 6) <= 0.15, sound)
        times = times_of(sounds)
        self.assertGreaterEqual(min(round(b - a, 6) for a, b in zip(times, times[1:])), 0.1)
        self.assertEqual(beats - earlier, 10, "the tempo didn't come back")

    def test_whatever_is_pressed_while_theres_no_sound_none_of_it_is_saved_up_for_later(self):
        dice, steps, spells = random.Random(1), [["set", "#jump", "130"], ["click", "Jump"]], []
        presses = [["click", label] for label in
                   ["Add one handful", "Take a handful back", "Jump"]] + [["click_on", ".play"]] * 3
        for _ in range(60):
            stop, go = dice.choice([(["card_speed", 0], ["card_speed", 1]),
                                    (["interrupt", True], ["interrupt", False])])
            steps += [["wait", dice.choice([20, 400])], stop, ["wait", 200]]
            for _ in range(dice.randrange(1, 12)):
                press = dice.choice(presses + [["set", SCORE, str(dice.randrange(65))]] * 3)
                steps += [press, ["wait", dice.choice([16, 16, 150, 1500])]]
            spells.append(len(steps))
            steps += [go, ["wait", 400], ["click", "Add one handful"], ["wait", 400]]
        sounds, places = listen_and_watch(*steps)

        for end in spells:
            place = places[end]
            late = [sound for sound in sounds if sound["step"] < end and sound["began"] > place["time"]]

            # One beat may wait for the sound: the last that was asked for, and if the dragon isn't
            # waiting with it, for only a second.
            if late:
                self.assertEqual(len({sound["asked"] for sound in late}), 1, late)
                self.assertEqual(len(set(map(name_of, late))), len(late))
                later_presses = [steps[number] for number in range(late[0]["step"] + 1, end)]
                self.assertNotIn(["click", "Add one handful"], later_presses)
                paused = next((earlier["time"] for earlier in reversed(places[late[0]["step"]:end])
                               if earlier["is_playing"]), late[0]["asked"])
                self.assertLessEqual(place["time"] - paused, 1000)

            # With the sound back, a step is heard again.
            self.assertIn(f"melody {pitch_at(int(places[end + 2]['total']), 'melody')}",
                          [name_of(sound) for sound in sounds if sound["step"] == end + 2])

    def test_a_beat_waits_for_a_sound_card_thats_slow_to_start(self):
        sounds = listen(["card_speed", 0], ["set", SCORE, "5"], ["wait", 800],
                        ["card_speed", 1], ["wait", 2000])
        self.assertEqual(beats_of(sounds), [expected_at(185, True)])

    def test_a_jump_and_the_steps_after_it_sound_their_counts(self):
        count = 10**100 + 30
        step = [["wait", 300], ["click", "Add one handful"]]
        sounds = listen(["set", "#jump", str(count)], ["click", "Jump"], *step * 5)
        self.assertEqual(beats_of(sounds), expected_run(count - HANDFUL, 6))

    def test_a_jump_a_recommendation_and_play_all_begin_a_held_note_afresh(self):
        # The bass has one note from 128 to 255, and it's long gone by the end of each wait.
        silence, bar = ["wait", 10_000], ["click_on", ".chart [aria-current=true]"]
        sounds = listen(
            ["set", "#jump", "170"], ["click", "Jump"], silence,
            ["click", "Jump"], silence,
            ["click", "Play"], ["click", "Pause"], silence,
            ["click", "Jump"], silence,
            bar, ["wait", 50], bar, ["wait", 75])
        jump, first_beat = expected_at(170, is_first=True), expected_at(207, is_first=True)
        self.assertEqual(beats_of(sounds), [jump, jump, first_beat, jump, first_beat, first_beat])

    def test_a_click_on_the_score_sounds_a_held_note(self):
        # The bass has one note from 128 to 255.
        sounds = listen(["set", SCORE, "5"], ["wait", 10_000], ["set", SCORE, "6"])
        self.assertEqual(beats_of(sounds), [expected_at(185, True), expected_at(222, True)])

    def test_whatever_is_pressed_a_note_is_only_held_from_the_beat_before(self):
        beat, forward = ["wait", 100], ["click", "Add one handful"]
        moves = [["click", label] for label in
                 ["Take a handful back", "Back to the start", "Jump", "Undo", "Redo"]]
        moves += [["set", SCORE, str(played)] for played in [0, 1, 3, 9]]
        choices = [beat] * 8 + [forward] * 2 + [["click_on", ".play"]] * 3 + moves
        steps = [["set", "#jump", "130"], ["click", "Jump"]]
        steps += random.Random(1).choices(choices, k=500)
        sounds, places = listen_and_watch(*steps)

        ringing, was_playing, beats = None, False, 0
        for number, (step, place) in enumerate(zip(steps, places)):
            total = int(place["total"])
            if place["is_playing"] != was_playing:
                ringing, was_playing = None, place["is_playing"]
            heard = sorted(name_of(sound) for sound in sounds if sound["step"] == number)
            if heard:
                follows = step in [beat, forward] and ringing == total - HANDFUL
                self.assertEqual(heard, expected_at(total, is_first=not follows),
                                 f"at {total}, after {steps[max(number - 2, 0):number + 1]}")
                ringing, beats = total, beats + 1
        self.assertGreater(beats, 200)

    def test_with_the_gong_chosen_every_carry_still_has_its_own_drum(self):
        gong = ["set", ".first-drum select", "gong"]
        sounds = listen(["click", "Play"], ["wait", 250], gong, ["wait", 1700])
        self.assertEqual(beats_of(sounds), expected_run(0, 20))

        # Every pile carries at this count.
        steps = [gong, ["set", "#jump", "10^999"], ["click", "Jump"]]
        steps += [["wait", 300], ["click", "Remove a pile"], ["click", "Jump"]] * 7
        drums = list(DRUMS.values())
        strikes = [sound for sound in listen(*steps) if name_of(sound) in drums]
        self.assertEqual(beats_of(strikes), [sorted(drums[gone:]) for gone in range(8)])

    def test_with_no_worker_a_wide_search_goes_on_between_the_beats(self):
        sounds, places = listen_and_watch(
            ["click", "Play"], ["click", "Search"], ["wait", 120], ["wait", 330])
        self.assertEqual([place["searched"] for place in places[-2:]],
                         ["", "The dragon tried 500 handfuls."])
        self.assertEqual(beats_of(sounds), expected_run(0, 5))


unittest.main()
