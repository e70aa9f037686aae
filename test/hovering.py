"""Sets and tracks for a satellite that hovers over one spot, on the x axis.

Its track is quick to write, and its errors can be read off: x is up, y is forward and z is sideways.
src/hovering.tests is this for the Stet tests.
"""

# In meters: the radius at which the satellite keeps pace with the Earth.
GEOSTATIONARY = 42164174.4178045


def hovering(name, start=0, height=0, **changes):
    """A set that holds the satellite `height` meters above that. `changes` replace or add keys."""
    keys = dict(start=start, epoch=0, semi_major_axis=GEOSTATIONARY, radius_cos=height)
    keys.update(eccentricity=0, inclination=0, node=0, perigee=0, mean_anomaly=0)
    keys.update(changes)
    return f"set {name}\n" + "".join(f"{key} {value}\n" for key, value in keys.items())


def track_line(second, up=0, forward=0, sideways=0):
    """A position that's this many meters from the spot."""
    return f"{second} {GEOSTATIONARY + up:.4f} {forward} {sideways}\n"
