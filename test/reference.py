"""A plain solver for the scripts, which follows the formulas of GPS's broadcast ephemeris."""
from collections import defaultdict
from math import atan2, cos, radians, sin, sqrt


def read_sets(text):
    """Returns each set's values by its name."""
    sets = {}
    for line in text.splitlines():
        words = line.split("#")[0].split()
        if words and words[0] == "set":
            values = sets[words[1]] = defaultdict(float)
        elif words and sets:
            values[words[0]] = float(words[1])
    return sets


def position(values, second):
    age = second - values["epoch"]
    days = age / 86400
    axis, e = values["semi_major_axis"], values["eccentricity"]
    mean = sqrt(3.986005e14 / axis**3) * age
    mean += radians(values["mean_anomaly"] + values["motion_offset"] * days)
    anomaly = mean
    for _ in range(60):
        anomaly, before = mean + e * sin(anomaly), anomaly
        if anomaly == before:
            break
    phase = atan2(sqrt(1 - e * e) * sin(anomaly), cos(anomaly) - e) + radians(values["perigee"])

    def correction(name):
        return values[name + "_sin"] * sin(2 * phase) + values[name + "_cos"] * cos(2 * phase)

    latitude = phase + radians(correction("latitude"))
    radius = axis * (1 - e * cos(anomaly)) + correction("radius")
    tilt = radians(values["inclination"] + values["inclination_rate"] * days + correction("inclination"))
    node = radians(values["node"] + values["node_rate"] * days) - 7.2921151467e-5 * age
    x, y = radius * cos(latitude), radius * sin(latitude)
    return (
        x * cos(node) - y * cos(tilt) * sin(node),
        x * sin(node) + y * cos(tilt) * cos(node),
        y * sin(tilt),
    )
