#!/usr/bin/env python3
"""Times the bill of the busiest year that the server can be sent. This takes a few minutes.

    stet build && slow/busiest_year.py tmp/main PORT
"""
import random
import socket
import subprocess
import sys
import tempfile
import time

PROGRAM, PORT = sys.argv[1], int(sys.argv[2])
MONITOR_TOKEN = "monitor-0123456789"
FAMILY_TOKEN = "family-0123456789"
NEW_YEAR = 1_704_067_200  # 2024 has 366 days.
BILL = "BILL 2024-01-01 2024-12-31\n"


def busiest_day():
    """A reading every second. Sixty loads are on all day, and others switch as often as they can."""
    rng = random.Random(1)
    loads = [300 + 20 * i for i in range(60)]
    rising = [100 + sum(loads[:count]) for count in range(61)]
    levels = list(rising)
    while len(levels) < 14_400 - 61:
        levels += [rising[-1] + int(2100 * 20 ** rng.random()), rising[-1]]
    levels += rising[:0:-1][1:] + [100, 100]
    return [level for level in levels[:14_400] for _ in range(6)]


def send(monitor, start, powers):
    for first in range(0, len(powers), 450):
        batch = enumerate(powers[first : first + 450], start + first)
        monitor.send(f"{MONITOR_TOKEN} {' '.join(f'{at} {watts}' for at, watts in batch)}".encode())
        assert monitor.recv(100).startswith(b"OK")


def read_reply(replies):
    status, count = replies.readline().split()
    assert status == "OK", count
    return [replies.readline().split() for _ in range(int(count))]


def check(monitor, reader):
    day = busiest_day()
    for number in range(366):
        send(monitor, NEW_YEAR + 86_400 * number, day)
    send(monitor, NEW_YEAR + 86_400 * 366, [100])

    replies = reader()
    rates = " ".join(f"{hour:02}:00 {999 - hour}" for hour in range(24))
    replies.write(f"AUTH {FAMILY_TOKEN}\nTARIFF 2024-01-01 0 {rates}\n")
    replies.flush()
    assert read_reply(replies) == read_reply(replies) == []

    began = time.monotonic()
    replies.write(BILL)
    replies.flush()
    bill = read_reply(replies)
    seconds = time.monotonic() - began
    print(f"a bill of {len(bill)} lines took {seconds:.2f} s")
    exact = 366 * sum(watts * (999 - at // 3600) for at, watts in enumerate(day))
    assert bill[1][2] == f"{366 * sum(day)}J"
    assert int(bill[1][3].replace(".", "")) == (exact + 18_000) // 36_000
    assert seconds < 10

    began = time.monotonic()
    replies.write(BILL.replace("\n", " 5\n"))
    replies.flush()
    short = read_reply(replies)
    seconds = time.monotonic() - began
    print(f"its short bill took {seconds:.2f} s")
    assert short[:2] == bill[:2] and short[7][-2:] == ["appliances", str(len(bill) - 10)]
    assert seconds < 10

    # A reader who asks for many at once gets them all, and doesn't hold up the monitor.
    replies.write(BILL * 12)
    replies.flush()
    time.sleep(0.2)
    began = time.monotonic()
    send(monitor, NEW_YEAR + 86_400 * 366 + 1, [100])
    seconds = time.monotonic() - began
    print(f"a reading that was sent meanwhile took {seconds:.2f} s")
    assert all(read_reply(replies) == bill for _ in range(12))
    assert seconds < 1


def main():
    address = f"127.0.0.1:{PORT}"
    with tempfile.TemporaryDirectory() as data, socket.socket(type=socket.SOCK_DGRAM) as monitor:
        server = subprocess.Popen(
            [PROGRAM, "--listen", address, "--monitor", address, "--zone", "UTC", "--data", data],
            env={"MONITOR_TOKEN": MONITOR_TOKEN, "TOKENS": f"family:{FAMILY_TOKEN}"},
            stdout=subprocess.PIPE,
        )
        try:
            assert server.stdout.readline().startswith(b"listening")
            monitor.settimeout(60)
            monitor.connect(("127.0.0.1", PORT))
            check(monitor, lambda: socket.create_connection(("127.0.0.1", PORT), 120).makefile("rw"))
        finally:
            server.kill()
            server.wait()


main()
