"""The harbor example, and ten hours of it."""
import csv
import itertools
from pathlib import Path

WORDS = Path(__file__).resolve().parent.parent / "examples" / "harbor.csv"
CUTS = WORDS.with_name("harbor-cuts.txt")
FPS = 25
OFFSETS = range(0, 10 * 3600, 43)  # The scene takes just under 43 s.


def write_long_transcript(path):
    header, *words = csv.reader(WORDS.read_text().splitlines())
    with open(path, "w", newline="") as file:
        writer = csv.writer(file)
        writer.writerow(header)
        for offset, (start, end, *rest) in itertools.product(OFFSETS, words):
            writer.writerow([f"{float(start) + offset:.2f}", f"{float(end) + offset:.2f}", *rest])


def write_long_cuts(path):
    """Returns their frames."""
    timecodes = [line.split(":") for line in CUTS.read_text().splitlines()[1:]]
    cuts = [(offset + int(code[2])) * FPS + int(code[3]) for offset in OFFSETS for code in timecodes]
    Path(path).write_text("".join(f"{cut / FPS:.2f}\n" for cut in cuts))
    return cuts
