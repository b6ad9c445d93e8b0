#!/usr/bin/env python3
"""Runs the built program on a large feed, and on large and awkward single files."""
import math
import os
import subprocess
import time

SENT = "2027-01-06T00:00:00-00:00"


def info(shape, language="", responses="", expires=""):
    return (
        f"<info><language>{language}</language>"
        f"<category>Met</category><event>Flood</event>{responses}<urgency>Past</urgency>"
        f"<severity>Minor</severity><certainty>Likely</certainty>{expires}"
        f"<area><areaDesc>Here</areaDesc>{shape}</area></info>"
    )


def write(name, kind="Alert", references="", shape="", sender="s", infos=None):
    with open(f"{name}.xml", "w") as file:
        file.write(
            f'<alert xmlns="urn:oasis:names:tc:emergency:cap:1.2"><identifier>{name}</identifier>'
            f"<sender>{sender}</sender><sent>{SENT}</sent><status>Actual</status>"
            f"<msgType>{kind}</msgType><scope>Public</scope><references>{references}</references>"
            f"{infos or info(shape)}</alert>"
        )
    return f"{name}.xml"


def ring(latitude, longitude, radius, count):
    angles = [2 * math.pi * (i % count) / count for i in range(count + 1)]
    points = (
        f"{latitude + radius * math.sin(a):.7f},{longitude + radius * math.cos(a):.7f}"
        for a in angles
    )
    return f"<polygon>{' '.join(points)}</polygon>"


def geocode(scheme, value):
    return f"<geocode><valueName>{scheme}</valueName><value>{value}</value></geocode>"


def check(title, files, exit_code, tally):
    command = [os.environ["PROGRAM"], "--at", SENT, "--shelters", "shelters.csv", *files]
    start = time.monotonic()
    result = subprocess.run(command, capture_output=True, text=True, timeout=120)
    print(f"{title}: {time.monotonic() - start:.1f} s")
    assert result.returncode == exit_code, (title, result.returncode, result.stderr)
    assert result.stdout.split("\n")[0].endswith(f": {tally}"), (title, result.stdout[:200])
    return result.stdout


places = [(row, column) for row in range(40) for column in range(50)]
with open("shelters.csv", "w") as file:
    file.writelines(f"shelter {i},{row},{column}\n" for i, (row, column) in enumerate(places))

# Each shelter has an alert and four updates, and every second one is then cancelled.
feed = []
for i, (row, column) in enumerate(places):
    shape = ring(row, column, 0.3, 50) + f"<circle>{row},{column} 10</circle>"
    feed.append(write(f"{i}-0", shape=shape))
    for step in range(1, 5):
        feed.append(write(f"{i}-{step}", "Update", f"s,{i}-{step - 1},{SENT}", shape))
    if i % 2:
        feed.append(write(f"{i}-5", "Cancel", f"s,{i}-4,{SENT}"))
forward = check("11,000 messages", feed, 0, "1000 ALERT, 0 REVIEW, 1000 CLEAR")
assert forward == check("in reverse", feed[::-1], 0, "1000 ALERT, 0 REVIEW, 1000 CLEAR")

# Another sender cancels every warning, which leaves in doubt just those that stood.
every_warning = " ".join(f"s,{i}-{step},{SENT}" for i in range(len(places)) for step in range(5))
stranger = write("stranger", "Cancel", every_warning, sender="t")
report = check("cancelled by a stranger", [stranger, *feed], 1, "0 ALERT, 1000 REVIEW, 1000 CLEAR")
assert report.count("May still apply") == 1000

# One message warns every shelter in Spanish, and every second one in French too.
circles = [f"<circle>{row},{column} 10</circle>" for row, column in places]
infos = [info(circle, "es") for circle in circles] + [info(circle, "fr") for circle in circles[::2]]
french = ["--language", "fr"]
bilingual = write("bilingual", infos="".join(infos))
report = check("3,000 infos", [*french, bilingual], 0, "2000 ALERT, 0 REVIEW, 0 CLEAR")
assert report.count("Language: fr") == report.count("Language: es") == 1000

coast = write("coast", shape=ring(20, 20, 1.2, 200_000))
check("200,000 corners", [coast], 0, "5 ALERT, 0 REVIEW, 1995 CLEAR")

# Every edge of a comb shares its latitudes with all the others.
teeth = " ".join(f"{50 + i % 2},{i / 10_000:.4f}" for i in range(20_001))
comb = write("comb", shape=f"<polygon>{teeth} 49,1 50,0</polygon>")
check("a comb", [comb], 0, "0 ALERT, 0 REVIEW, 2000 CLEAR")

# Every edge of a border along a parallel has the same latitude as all the others.
posts = " ".join(f"49,{i / 10_000:.4f}" for i in range(200_001))
border = write("border", shape=f"<polygon>{posts} 50,1 49,0</polygon>")
check("a straight border", [border], 0, "0 ALERT, 0 REVIEW, 2000 CLEAR")

faulty = write("faulty", shape="<circle>x</circle>" * 200_000)
report = check("200,000 faults on one line", [faulty], 1, "0 ALERT, 2000 REVIEW, 0 CLEAR")
assert report.count("<circle> is wrong") == 200_000

# Comparing these namespaces once for each element would take minutes.
long = "x" * 4_000_000
pairs = '<a p:x="" q:x=""/>' * 300_000
twins = write("twins", shape=f'<a xmlns:p="{long}p" xmlns:q="{long}q">{pairs}</a>')
report = check("two long namespaces", [twins], 1, "0 ALERT, 2000 REVIEW, 0 CLEAR")
assert "<a> doesn't belong in <area>" in report

# Looking through the whole list for each shelter's namesakes would take minutes.
with open("shelters.csv", "w") as file:
    file.writelines(f"shelter {i // 2},{i % 2},0\n" for i in range(400_001))
spot = write("spot", shape="<circle>1,0 5</circle>")
report = check("shared names", [spot], 0, "200000 ALERT, 0 REVIEW, 200001 CLEAR")
assert report.count(" (0, 0)\n") == report.count(" (1, 0)\n") == 200_000

# Each shelter has a county, which is its row, and a zone of its own. Every second one is under a
# warning, whose geocodes name its whole county, and 20 zones that are elsewhere.
with open("shelters.csv", "w") as file:
    file.write("name,latitude,longitude,SAME,UGC\n")
    file.writelines(
        f"shelter {i},{row},{column},{row},Z{i}\n" for i, (row, column) in enumerate(places)
    )
with open("elsewhere.csv", "w") as file:
    file.writelines(f"UGC,N{i}Z*\n" for i in range(200_000))
elsewhere = ["--elsewhere", "elsewhere.csv"]
coded = []
for i, (row, column) in enumerate(places[:1500:2]):
    codes = geocode("SAME", row) + "".join(geocode("UGC", f"N{i}Z{zone}") for zone in range(20))
    coded.append(write(f"coded-{i}", shape=f"<circle>{row},{column} 10</circle>{codes}"))
report = check("coded warnings", elsewhere + coded, 1, "750 ALERT, 750 REVIEW, 500 CLEAR")
assert report.count("May apply") == 750 * 49

# Trying each row of --elsewhere on each geocode would take minutes.
with open("shelters.csv", "w") as file:
    file.write("name,latitude,longitude,UGC\nGym,0,0,Z7\nHall,0,0,Z8\n")
zones = "".join(geocode("UGC", f"N{i}Z1") for i in range(200_000))
nation = write("nation", shape=zones + geocode("UGC", "Z7"))
check("200,000 geocodes", [*elsewhere, nation], 0, "1 ALERT, 0 REVIEW, 1 CLEAR")

# Looking through the message for each info's counterpart would take minutes.
gym, far = geocode("UGC", "Z7"), geocode("UGC", "Z8")
crowd = write("crowd", infos=info(gym, "es") * 100_000 + info(far, "fr") * 100_000 + info(gym, "fr"))
report = check("200,000 infos", [*french, crowd], 0, "2 ALERT, 0 REVIEW, 0 CLEAR")
assert "Language: es" not in report

# So would trying each French info in turn, when each lasts longer and only the last says as much.
avoid = "<responseType>Avoid</responseType>"
ends = [
    time.strftime("<expires>2028-%m-%dT%H:%M:%S-00:00</expires>", time.gmtime(i))
    for i in range(100_000)
]
infos = [info(gym, "fr", "", end) + info(gym, "es", avoid, end) for end in ends]
rising = write("rising", infos="".join(infos) + info(gym, "fr", avoid, ends[-8]))
report = check("100,000 expiries", [*french, rising], 0, "1 ALERT, 0 REVIEW, 1 CLEAR")
assert report.count("Language: es") == 7

# Comparing each value with all the others, or with each of its shorter forms, would take minutes.
with open("shelters.csv", "w") as file:
    file.write(f"name,latitude,longitude,SAME\nZeros,9,9,{'0' * 4_000_000}A\n")
    file.writelines(f"shelter {i},9,9,{i:07} 1{i:07}\n" for i in range(200_000))
check("400,000 codes", [spot], 0, "0 ALERT, 0 REVIEW, 200001 CLEAR")
