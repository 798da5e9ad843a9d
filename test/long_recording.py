#!/usr/bin/env python3
# Cuts an hour of 48 kHz 24-bit stereo, which is a gigabyte, and checks every sample and marker.
# A second edit has fades that span several of the blocks that the program reads, and a third
# is cut on video frames.
import json
import os
import random
import shutil
import struct
import subprocess
import sys
import wave
from pathlib import Path

PER_MS, SIZE, HOUR = 48, 6, 3_600_000

if shutil.disk_usage(".").free < 2_500_000_000:
    Path(os.environ["SKIP_FILE"]).write_text("it needs 2.5 GB of free disk")
    sys.exit()

# The noise repeats after a prime number of samples, so a misplaced piece shows.
noise = random.Random(1).randbytes(SIZE * 1_000_003)
with wave.open("tape.wav", "wb") as tape:
    tape.setparams((2, 3, 1000 * PER_MS, 0, "NONE", ""))
    for left in range(HOUR * PER_MS * SIZE, 0, -len(noise)):
        tape.writeframes(noise[:left])


def faded(sound, steps):
    out = bytearray()
    for at in range(0, len(sound), 3):
        value = int.from_bytes(sound[at : at + 3], "little", signed=True)
        out += int(value * steps[at // SIZE] / len(steps)).to_bytes(3, "little", signed=True)
    return out


# Words last 300 ms, and every tenth is struck. The pauses must have room for the whole padding.
def check(starts, padding, fade, frame=None):
    words = random.Random(2).sample(range(10**7, 10**8), len(starts))
    rows = [f"{start}e-3,{start + 300}e-3,{word}\n" for start, word in zip(starts, words)]
    marked = [f"~~{word}~~\n" if at % 10 == 1 else f"{word} " for at, word in enumerate(words)]
    Path("words.csv").write_text("start,end,word\n" + "".join(rows))
    Path("copy.txt").write_text("".join(marked))

    options = f"--audio tape.wav --out edit.wav --json --padding {padding} --fade {fade}"
    if frame:
        options += f" --frame {frame}"
    command = [os.environ["PROGRAM"], "words.csv", "copy.txt", *options.split()]
    pieces = json.loads(subprocess.check_output(command))["pieces"]
    assert len(pieces) == 1 + len(words[1::10])
    if frame:
        for piece in pieces:
            assert piece["source_in_ms"] % frame == piece["source_out_ms"] % frame == 0

    n = fade * PER_MS
    with wave.open("tape.wav") as tape, wave.open("edit.wav") as edit:
        assert edit.getparams()[:3] == tape.getparams()[:3]
        joins = [0]
        for piece in pieces:
            tape.setpos(piece["source_in_ms"] * PER_MS)
            middle = piece["length_ms"] * PER_MS - 2 * n
            assert edit.readframes(n) == faded(tape.readframes(n), range(n))
            assert edit.readframes(middle) == tape.readframes(middle)
            assert edit.readframes(n) == faded(tape.readframes(n), range(n)[::-1])
            joins.append(edit.tell())
        assert edit.getnframes() == joins[-1]

    with open("edit.wav", "rb") as edit:
        edit.seek(44 + SIZE * joins[-1])
        name, size, count = struct.unpack("<4sII", edit.read(12))
        assert (name, count) == (b"cue ", len(joins))
        assert [cue[5] for cue in struct.iter_unpack("<6I", edit.read(size - 4))] == joins


check(range(100, HOUR, 500), padding=100, fade=10)
check([10_000, HOUR // 2, HOUR - 10_000], padding=9000, fade=8000)
check(range(100, HOUR, 500), padding=100, fade=10, frame=40)
