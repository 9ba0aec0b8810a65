#!/usr/bin/env python3
# Has Chromium measure the words on the built program's charts. The other tests take a font's widths
# on trust, and only know those of ASCII.
import html
import json
import os
import random
import re
import shutil
import subprocess
import sys

ALPHABETS = [
    "ECMWF_MEMBER_0123456789",
    "abcdefghijklmnopqrstuvwxyz   ",
    "WM@%",
    "ÆØÅÉÜŁŒßæøåéüłœîďľ’–",
    "ΑΒΓΔΘΜΦΨΩαβγδμπφψωάώ",
    "ЖШЩЮЫМФЙжшщюымфйд",
]

MEASURE = """
const faults = [];
for (const chart of document.querySelectorAll('.chart > svg')) {
  const page = chart.getBoundingClientRect(), drawn = [];
  for (const shape of chart.querySelectorAll('text, rect')) {
    const box = shape.getBoundingClientRect(), words = shape.textContent;
    const gap = shape.tagName == 'text' ? 2.5 : 0;
    for (const [other, under] of drawn) {
      // A browser rounds a line's height up to whole pixels.
      if (box.left < under.right + gap && under.left < box.right + gap
          && box.top < under.bottom - 1 && under.top < box.bottom - 1) {
        faults.push(`'${other}' is under '${words || shape.classList}'`);
      }
    }
    if (shape.tagName != 'text') continue;
    if (box.left < page.left || box.right > page.right) faults.push(`'${words}' leaves the page`);
    drawn.push([words, box]);
  }
}
const sample = document.getElementById('sample').getComputedTextLength();
document.body.textContent = JSON.stringify({ faults, sample });
"""


def skip(reason):
    with open(os.environ["SKIP_FILE"], "w") as file:
        file.write(reason)
    sys.exit(0)


def chart(seed):
    rng = random.Random(seed)
    letters = ALPHABETS[seed % len(ALPHABETS)]

    def words():
        return "".join(rng.choices(letters, k=rng.randint(3, 30)))

    prefix, count = words(), rng.randint(10, 40)
    with open("wind.csv", "w", encoding="utf-8") as wind:
        print("time", *(f"{prefix}{member:02}" for member in range(count)), sep=",", file=wind)
        for hour in range(10, 23):
            squalls = [rng.randint(8, 12) if rng.random() < 0.02 else 0 for _ in range(count)]
            speeds = [member % 2 * 20 + rng.randint(4, 6) + squalls[member] for member in range(count)]
            print(f"2027-07-17 {hour}:00", *speeds, sep=",", file=wind)
    with open("shows.csv", "w", encoding="utf-8") as shows:
        print("name,start,end", file=shows)
        for hour in (10, 13, 21):
            print(f"{words()}1,2027-07-17 {hour}:00,2027-07-17 {hour}:45", file=shows)

    options = ["--limit", "25.5", "--unit", words(), "--suggest"]
    hours = ["--from", "2027-07-17 10:00", "--to", "2027-07-17 22:00"]
    command = [os.environ["PROGRAM"], "wind.csv", "shows.csv", *options, *hours]
    return subprocess.run(command, check=True, stdout=subprocess.PIPE, encoding="utf-8").stdout


if not shutil.which("chromium"):
    skip("there's no Chromium")

charts = "".join(f"<div class='chart'>{chart(seed)}</div>" for seed in range(60))
sample = "<svg><text id='sample' style='font-size: 100px'>Wind</text></svg>"
with open("page.html", "w", encoding="utf-8") as page:
    page.write(f"<meta charset='utf-8'><body>{charts}{sample}<script>{MEASURE}</script>")

# Chromium's sandbox can't start as root, and the page is our own.
browser = ["chromium", "--headless", "--no-sandbox", "--user-data-dir=profile", "--dump-dom"]
dom = subprocess.run(
    [*browser, "page.html"], check=True, capture_output=True, encoding="utf-8", timeout=120
).stdout
found = json.loads(html.unescape(re.search("<body>(.*)</body>", dom, re.S)[1]))
if abs(found["sample"] - 227.8) > 2:
    skip("there's no font with Helvetica's widths")
if found["faults"]:
    sys.exit("\n".join(found["faults"]))
