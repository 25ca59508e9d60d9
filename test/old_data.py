"""What the upgrade scripts share: an earlier release's data, and its figures for "town"."""
import pathlib
import tarfile

from built_server import csv_rows

TOWN_LOAD = {
    "seed": 7,
    "warm_up_hours": 1,
    "demands": [
        {"destination": destination, "calls_per_hour": rates, "mean_hold_seconds": 180}
        for destination, rates in [("york", [400, 700]), ("leeds", [350, 400]), ("hull", [20, 30])]
    ],
}

TOWN_HOURS = [
    "0,direct,20,0,415,348,0,0,348,17,0.040964",
    "0,tandem,30,3,359,356,63,50,406,3,0.008357",
    "1,direct,20,0,692,398,0,0,398,161,0.232659",
    "1,tandem,30,3,391,363,276,133,496,28,0.071611",
]

TOWN_DESTINATIONS = [
    "0,york,395,332,50,13,0.032911",
    "0,leeds,359,356,0,3,0.008357",
    "0,hull,20,16,0,4,0.200000",
    "1,york,657,381,133,143,0.217656",
    "1,leeds,391,363,0,28,0.071611",
    "1,hull,35,17,0,18,0.514286",
]


def lines(path):
    return [",".join(row.values()) for row in csv_rows(path)]


def unpack(archive_name):
    with tarfile.open(pathlib.Path(__file__).with_name(archive_name)) as archive:
        pathlib.Path("data").mkdir(mode=0o700)
        for member in archive:
            pathlib.Path(member.name).write_bytes(archive.extractfile(member).read())
