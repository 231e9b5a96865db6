#!/usr/bin/env python3
"""Presses Listen in the built page, records what it plays, and times the pulse in the recording.

A page test stops at the Speaker port, so it can't tell what the real speaker makes of its tones.
"""
import cmath
import math
import re

from chromium import open_tab
from lessons import lesson, tune

SAMPLE_RATE = 44100
RECORDED_SECONDS = 6

# Loudness is measured this many times a second.
READINGS = 400

# Each interval's keys, its tuning, and the label that was worked out for it by hand.
INTERVALS = [
    (37, 42, {}, "1.0 wide"),
    (37, 33, {}, "6.9 wide"),
    (33, 49, {"reference": {"fork": "a4", "hertz": 415}}, "6.5 wide"),
    (37, 44, {"temperament": "vallotti"}, "1.5 narrow"),
    (37, 47, {}, "28.0 wide"),
    (49, 37, {}, "pure"),
]

# The page is given an audio context that plays into memory, and is otherwise the browser's own.
RECORD = """async (rate, seconds, stopAt) => {
    const context = new OfflineAudioContext(1, rate * seconds, rate)
    window.AudioContext = function () { return context }
    const press = async () => {
        all('.listen')[0].click()
        await pause(0)
    }
    if (stopAt) context.suspend(stopAt).then(press).then(() => context.resume())
    await press()
    return [...(await context.startRendering()).getChannelData(0)]
}"""


def select_interval(tab, first, second, tuning):
    tab.open(lesson([tune(first, second)], tuning=tuning))
    tab.click(".step")
    tab.wait_for(".listen")


def record(tab, stop_at=None):
    return tab.run(RECORD, SAMPLE_RATE, RECORDED_SECONDS, stop_at)


def peak(sound, start, end):
    return max(map(abs, sound[int(start * SAMPLE_RATE):int(end * SAMPLE_RATE)]))


def loudness_near(sound, hertz):
    """How loud the sound is around one pitch, at each reading from 0.5 to 4.5 seconds."""
    size = SAMPLE_RATE // 40
    ear = [math.sin(math.pi * at / size) ** 2 * cmath.exp(math.tau * 1j * hertz * at / SAMPLE_RATE)
           for at in range(size)]
    starts = (at * SAMPLE_RATE // READINGS for at in range(READINGS // 2, READINGS * 9 // 2))
    return [abs(sum(weight * sample for weight, sample in zip(ear, sound[start:start + size])))
            * 4 / size for start in starts]


def beats_a_second(loudness):
    """Times the swells, which are where the loudness comes back up through half of its greatest."""
    half = max(loudness) / 2
    swells = [at for at in range(1, len(loudness)) if loudness[at - 1] < half <= loudness[at]]
    assert len(swells) > 1, "there's no pulse"
    return (len(swells) - 1) * READINGS / (swells[-1] - swells[0])


def check_pulse(tab, label):
    [shown] = tab.texts(".step .headline")
    assert shown == label, f"{label} is shown as {shown}"
    sound = record(tab)
    assert peak(sound, 0, RECORDED_SECONDS) < 1, f"{label} clips"
    assert peak(sound, 5.1, RECORDED_SECONDS) < 0.001, f"{label} goes on after its five seconds"

    hertz = int(re.search(r"listen at (\d+) Hz", tab.texts(".partials")[0])[1])
    loudness = loudness_near(sound, hertz)
    assert max(loudness) > 0.1, f"{label} can't be heard at {hertz} Hz, where she's told to listen"
    if label == "pure":
        assert min(loudness) > 0.99 * max(loudness), "a pure interval wavers"
    else:
        heard = beats_a_second(loudness)
        assert f"{heard:.1f}" == label.split()[0], f"{label} is heard at {heard} beats a second"


def check_stop(tab):
    sound = record(tab, stop_at=1)
    assert peak(sound, 0.5, 1) > 0.1, "there was nothing to stop"
    assert peak(sound, 1.5, RECORDED_SECONDS) < 0.001, "the sound goes on after Stop"


def main():
    with open_tab() as tab:
        for first, second, tuning, label in INTERVALS:
            select_interval(tab, first, second, tuning)
            check_pulse(tab, label)

        select_interval(tab, 49, 37, {})
        check_stop(tab)


main()
