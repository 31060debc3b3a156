# Prints the show that the program is tuned on: `python3 bench/load.py CUES`. 150 cues last about
# 40 minutes, at 500 ticks a second.
import random, sys

rng = random.Random(1)
colors = "white blue green yellow orange red violet".split()
print("""rate 500
motor latitude    steps 160000  speed 16  cable -90..90
motor daily       steps 240000  speed 32  cable -400..400
motor precession  steps 160000  speed 8   cable -200..200
motor pan         steps 128000  speed 32  cable -270..270
motor tilt        steps 128000  speed 8   cable -30..30
sun Sol color yellow""")

names = "Wisp Pearl Ember Rust Moss Amber Frost Dusk".split()
for name, radius in zip(names, [0.39, 0.72, 1.52, 2.8, 5.2, 9.5, 19.2, 30.1]):
    print(
        f"planet {name} radius {radius} period {365.256 * radius**1.5:.2f}",
        f"phase {rng.uniform(0, 360):.1f} inclination {rng.uniform(0, 7):.1f}",
        f"node {rng.uniform(0, 360):.1f} color {rng.choice(colors)}",
    )

for star in range(60):
    print(
        f"star {rng.choice(['Al', 'Keel', 'Nail', 'Cinder'])}{star} ra {rng.uniform(0, 360):.2f}",
        f"dec {rng.uniform(-80, 80):.2f} magnitude {rng.uniform(-1.5, 2.5):.1f}",
        f"color {rng.choice(colors)}",
    )

print("scatter 9000 seed 7")
cues = []
for index in range(int(sys.argv[1])):
    hold = f"hold {rng.uniform(5, 15):.1f}"
    if index % 5 == 4:
        print("revisit", rng.choice(cues), hold)
        continue
    year = rng.randint(-12000, 16000) if index % 10 == 7 else rng.randint(1900, 2100)
    cues.append(f"scene-{index}")
    print(
        f"cue {cues[-1]} date {year}-{rng.randint(1, 12):02}-{rng.randint(1, 28):02}",
        f"time {rng.randint(0, 23):02}:{rng.randint(0, 59):02}",
        f"latitude {rng.uniform(-90, 90):.1f} {hold}",
    )
