"""Names the sounds that a script has overheard."""
import math

# An instrument is known by the length of its sound, in milliseconds. A voice has the pitch that
# it's made at.
DRUMS = {50: "shaker", 110: "bongo", 180: "conga", 280: "tom",
         380: "kick", 650: "taiko", 1100: "thunder", 2600: "gong"}
VOICES = {1600: ("melody", 72), 3000: ("harmony", 60), 4000: ("bass", 42)}


def name_of(sound):
    length = round(sound["seconds"] * 1000)
    if length in DRUMS and sound["speed"] == 1:
        return DRUMS[length]
    voice, made_at = VOICES[length]
    return f"{voice} {round(made_at + 12 * math.log2(sound['speed']), 2):g}"


def times_of(sounds):
    return list(dict.fromkeys(sound["start"] for sound in sounds))


def beats_of(sounds):
    return [sorted(name_of(sound) for sound in sounds if sound["start"] == time)
            for time in times_of(sounds)]
