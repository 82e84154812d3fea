"""Builds a day's log, which ends a minute ago and has a line for each sensor at each second `k`."""
import time

SECONDS = 86_400
END = int(time.time()) - 60
START = END - SECONDS

# It's damaged, so the foot of the screen says "Skipped" once all of the log has been read.
LAST_LINE = "the end\n"


def line(k, sensor, value):
    return f"{START + k},{sensor},{value}\n"


def lines(sensors, value, seconds=range(SECONDS)):
    """Yields the lines in order. `value` takes `k` and a sensor."""
    return (line(k, sensor, value(k, sensor)) for k in seconds for sensor in sensors)


def write_log(readings, path="log"):
    with open(path, "w") as file:
        file.writelines(readings)
        file.write(LAST_LINE)
