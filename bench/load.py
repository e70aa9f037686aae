"""Writes the load that the README's times are for: python3 bench/load.py FOLDER [DAYS]

The track follows one GPS-like orbit. Each set describes that orbit at its own epoch, with small
mistakes that take it past the limit after four to five hours. 180 days take 830 MB.
"""
import math
import multiprocessing
import pathlib
import random
import sys

sys.dont_write_bytecode = True
sys.path.insert(0, str(pathlib.Path(__file__).resolve().parent.parent / "test"))
import reference

FIRST = 1_400_000_000
SPACING = 7200
ORBIT = dict(
    epoch=FIRST, semi_major_axis=26_560_123.4, eccentricity=0.0112, inclination=55.1, node=40.2,
    perigee=30.3, mean_anomaly=10.4, motion_offset=0.022, node_rate=-0.039, inclination_rate=0.0009,
    radius_sin=-61.5, radius_cos=231.2, latitude_sin=4.4e-4, latitude_cos=-1.9e-4,
    inclination_sin=5.1e-6, inclination_cos=-3.7e-6,
)


def track_lines(start):
    return "".join(
        "%d %.4f %.4f %.4f\n" % (second, *reference.position(ORBIT, second))
        for second in range(start, start + SPACING)
    )


def proposed_set(start, rng):
    values = {"start": start, **ORBIT, "epoch": start + SPACING}
    age = values["epoch"] - FIRST
    days, axis = age / 86400, ORBIT["semi_major_axis"]
    turned = math.degrees(math.sqrt(3.986005e14 / axis**3) * age) + ORBIT["motion_offset"] * days
    values["mean_anomaly"] = (ORBIT["mean_anomaly"] + turned) % 360
    values["node"] = (ORBIT["node"] + ORBIT["node_rate"] * days - math.degrees(7.2921151467e-5 * age)) % 360
    values["inclination"] += ORBIT["inclination_rate"] * days + math.degrees(rng.uniform(-0.4, 0.4) / axis)
    values["radius_sin"] += rng.uniform(-0.4, 0.4)
    days_to_limit = rng.uniform(2.15, 2.45) / 24
    values["motion_offset"] += rng.choice([-1, 1]) * math.degrees(2 / axis) / days_to_limit
    return values


if __name__ == "__main__":
    folder = pathlib.Path(sys.argv[1])
    end = FIRST + 86400 * (int(sys.argv[2]) if len(sys.argv) > 2 else 180)
    starts, rng = range(FIRST, end, SPACING), random.Random(1)
    folder.mkdir(parents=True, exist_ok=True)
    with open(folder / "upload.txt", "w") as upload:
        upload.write(f"schedule {FIRST} {end - 1}\nlimit 2\n")
        for number, start in enumerate(starts):
            upload.write(f"\nset s{number}\n")
            upload.writelines(f"  {key} {value}\n" for key, value in proposed_set(start, rng).items())
    with open(folder / "track.txt", "w") as track, multiprocessing.Pool() as pool:
        track.writelines(pool.imap(track_lines, starts))
