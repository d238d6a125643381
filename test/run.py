#!/usr/bin/env python3
"""Runs the built server on real sockets, with the busiest days and the dearest year.

The test runner starts this in an empty folder, with the program in PROGRAM and a free port in PORT.
"""
import datetime
import os
import random
import socket
import subprocess
import time
from concurrent.futures import ThreadPoolExecutor
from pathlib import Path

PORT = int(os.environ["PORT"])
MONITOR_TOKEN = "monitor-0123456789"
FAMILY_TOKEN = "family-0123456789"
FIRST_DAY = datetime.date(2024, 1, 1)
MIDNIGHT = 1_704_067_200
DAYS = 2
MAX_DATAGRAM_SIZE = 8192


def launch(zone="UTC", monitor_token=MONITOR_TOKEN, reader="family"):
    address = f"127.0.0.1:{PORT}"
    return subprocess.Popen(
        [os.environ["PROGRAM"], "--listen", address, "--monitor", address, "--zone", zone],
        env={**os.environ, "MONITOR_TOKEN": monitor_token, "TOKENS": f"{reader}:{FAMILY_TOKEN}"},
        umask=0,
        stdout=subprocess.PIPE,
    )


def ask(request):
    with socket.create_connection(("127.0.0.1", PORT), timeout=60) as connection:
        connection.sendall(f"AUTH {FAMILY_TOKEN}\n{request}\n".encode())
        replies = connection.makefile()
        assert replies.readline() == "OK 0\n"
        status, count = replies.readline().split()
        assert status == "OK", count
        return [replies.readline().split() for _ in range(int(count))]


def busiest_powers():
    """A reading every second, and a step of any size as often as one can be found."""
    rng = random.Random(1)
    powers = []
    while len(powers) <= DAYS * 86_400:
        powers += [100] * 6 + [100 + int(30 * 3330 ** rng.random())] * 6
    return powers


def send_readings(powers, start=MIDNIGHT, interval=1):
    """Sends full datagrams, and one in ten of them twice."""
    with socket.socket(type=socket.SOCK_DGRAM) as monitor:
        monitor.settimeout(60)
        monitor.connect(("127.0.0.1", PORT))
        for number, first in enumerate(range(0, len(powers), 450)):
            batch = powers[first : first + 450]
            times = [start + interval * (first + i) for i in range(len(batch))]
            pairs = " ".join(f"{at} {watts}" for at, watts in zip(times, batch))
            datagram = f"{MONITOR_TOKEN} {pairs}".ljust(MAX_DATAGRAM_SIZE).encode()
            for added in [len(batch), 0] if number % 10 == 0 else [len(batch)]:
                monitor.send(datagram)
                assert monitor.recv(100).decode() == f"OK {added} {times[-1]}\n"


def check_day(number, powers):
    date = FIRST_DAY + datetime.timedelta(days=number)
    _, total, *parts = ask(f"DAY {date}")
    assert total[2] == f"{sum(powers[number * 86_400 : (number + 1) * 86_400])}J"
    for column, unit in [(1, "Wh"), (2, "J")]:
        amounts = [int(part[column].removesuffix(unit)) for part in parts]
        assert min(amounts) >= 0 and f"{sum(amounts)}{unit}" == total[column]
    assert parts[-2][3] == "100W"
    assert len(ask(f"RUNS {date}")) == 7200


def hundredths(line):
    return int(line[-1 if line[0] == "standing" else 3].replace(".", ""))


def check_busiest_bill(powers):
    """The tariff's price for a kWh is the number of the hour."""
    request = f"BILL {FIRST_DAY} {FIRST_DAY + datetime.timedelta(days=DAYS - 1)}"
    heading, total, *parts = ask(request)
    exact = sum(watts * (at // 3600 % 24) for at, watts in enumerate(powers[: DAYS * 86_400]))
    assert hundredths(total) == (exact + 18_000) // 36_000 == sum(map(hundredths, parts))

    assert ask(f"{request} 999") == [heading, total, *parts]
    for count in [0, 5, len(parts) - 4]:
        short = ask(f"{request} {count}")
        assert short[:2] == [heading, total] and len(short) == count + 6
        assert sum(map(hundredths, short[2:])) == hundredths(total)


def check_dearest_year():
    """The highest power and price for 366 days, whose exact cost doesn't fit in 64 bits."""
    send_readings([100_000] * (366 * 720 + 1), start=1_735_689_600, interval=120)
    ask("TARIFF 2025-01-01 999.99999 00:00 999.99999")
    began = time.monotonic()
    assert [" ".join(line) for line in ask("BILL 2025-01-01 2026-01-01")] == [
        "bill 2025-01-01 2026-01-01 measured 31622400s of 31622400s priced 366 of 366 days",
        "total 878400000Wh 3162240000000J 878765991.21",
        "background 878400000Wh 3162240000000J 878399991.21",
        "unexplained 0Wh 0J 0.00",
        "standing 366000.00",
    ]
    assert time.monotonic() - began < 10


def main():
    for bad_setting in [{"zone": "Mars/Olympus"}, {"monitor_token": "short"}, {"reader": "guest"}]:
        assert launch(**bad_setting).wait(60) == 2

    with socket.create_server(("127.0.0.1", PORT)):
        assert launch().wait(60) == 1

    powers = busiest_powers()
    server = launch()
    try:
        assert server.stdout.readline().startswith(b"listening")
        send_readings(powers)
        ask("NAME 1 kettle")
        ask(f"TARIFF {FIRST_DAY} 0 " + " ".join(f"{hour:02}:00 {hour}" for hour in range(24)))
        server.kill()
        server.wait()

        server = launch()
        assert server.stdout.readline().startswith(b"listening")
        assert ask("GROUPS")[0][-1] == "kettle"
        with ThreadPoolExecutor(20) as readers:
            list(readers.map(lambda i: check_day(i % DAYS, powers), range(20)))

        check_busiest_bill(powers)
        check_dearest_year()
        server.terminate()
        assert server.wait(60) == 0

        # This machine's other users can't read what's saved, whatever the umask.
        saved = [Path("data"), *Path("data").rglob("*")]
        assert len(saved) > 1 and all(path.stat().st_mode & 0o077 == 0 for path in saved)
    finally:
        server.kill()


main()
