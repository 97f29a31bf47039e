#!/usr/bin/env python3
"""Runs the built server on real sockets, with the busiest schedule that one therapist can have."""
import contextlib
import datetime
import os
import socket
import struct
import subprocess
import time

ADDRESS = ("127.0.0.1", int(os.environ["PORT"]))
TOKEN = os.urandom(16).hex()
THERAPIST = 65535
ROOM_999 = [28, 9, 12, 9, 11, 9]  # phòng chín trăm chín mươi chín
NO_APPOINTMENT = [41]


@contextlib.contextmanager
def running_server():
    address = "%s:%d" % ADDRESS
    server = subprocess.Popen(
        [os.environ["PROGRAM"], "--listen", address, "--desk", address],
        env={**os.environ, "DESK_TOKENS": f"desk:{TOKEN}"},
        stdout=subprocess.PIPE,
    )
    try:
        assert server.stdout.readline().startswith(b"listening")
        yield server
    finally:
        server.kill()
        server.wait()


def from_desk(*commands):
    with socket.create_connection(ADDRESS, timeout=30) as connection:
        replies = connection.makefile()
        for command in [f"SIGNIN {TOKEN}", *commands]:
            connection.sendall(f"{command}\n".encode())
            reply = replies.readline()
            assert reply == "OK\n", (command, reply)


def lines_from(command):
    """Returns the n lines that follow a reply of `OK n`."""
    with socket.create_connection(ADDRESS, timeout=30) as connection:
        replies = connection.makefile(encoding="utf-8")
        connection.sendall(f"SIGNIN {TOKEN}\n{command}\n".encode())
        assert replies.readline() == "OK\n"
        count = int(replies.readline().removeprefix("OK "))
        return [replies.readline() for _ in range(count)]


def press(speaker, button, tag, marker=b""):
    """Returns the clips to play, after the next marker if this is button 4."""
    request = struct.pack(">cBHH", b"P", button, THERAPIST, tag)
    speaker.sendto(request + marker, ADDRESS)
    reply = speaker.recv(512)
    assert reply[:7] == b"R" + request[1:] + b"\0", reply
    return list(reply[7:])


speaker = socket.socket(socket.AF_INET, socket.SOCK_DGRAM)
speaker.settimeout(5)

# One appointment a minute for two days, from ten minutes ahead.
now = datetime.datetime.now(datetime.timezone(datetime.timedelta(hours=7)))
starts = [f"{now + datetime.timedelta(minutes=10 + i):%Y-%m-%d %H:%M}" for i in range(2880)]

with running_server():
    # A line with no end isn't run, even if its desk stops sending and waits for the reply.
    with socket.create_connection(ADDRESS, timeout=30) as connection:
        later = now.date() + datetime.timedelta(days=2)
        connection.sendall(f"SIGNIN {TOKEN}\n".encode())
        assert connection.recv(3) == b"OK\n"
        connection.sendall(f"BOOK 8 {later} 11:00 60 25".encode())
        connection.shutdown(socket.SHUT_WR)
        assert connection.recv(512) == b""
    assert lines_from(f"LIST 8 {later}") == []

    from_desk(f"SPEAKER {THERAPIST} 255 0-41")
    from_desk(*[f"BOOK {THERAPIST} {start} 1 999" for start in starts])

    began = time.monotonic()
    for tag in range(500):
        for junk in [b"", b"junk!!", bytes(9000)]:
            speaker.sendto(junk, ADDRESS)
        assert press(speaker, 3, tag)[-6:] == ROOM_999
    elapsed = time.monotonic() - began
    assert elapsed < 20, f"500 presses among junk took {elapsed:.1f} s"

    from_desk(*[f"CANCEL {THERAPIST} {start}" for start in starts])

    # The largest OFF cancels one appointment for each minute of a day.
    sick_day = now.date() + datetime.timedelta(days=7)
    whole_day = [f"{minute // 60:02}:{minute % 60:02}" for minute in range(1440)]
    all_canceled = [f"{clock} 1 999 canceled\n" for clock in whole_day]
    from_desk(*[f"BOOK {THERAPIST} {sick_day} {clock} 1 999" for clock in whole_day])

    began = time.monotonic()
    assert lines_from(f"OFF {THERAPIST} {sick_day} 00:00") == all_canceled
    off = time.monotonic() - began
    assert off < 5, f"the largest OFF took {off:.1f} s"

    # With the longest reference, it leaves the largest receipt.
    off_once = f"REF {'z' * 64} OFF {THERAPIST} {sick_day} 00:00"
    from_desk(*[f"REF n{n} BOOK {THERAPIST} {sick_day} {whole_day[n]} 1 999" for n in range(1440)])
    assert lines_from(off_once) == all_canceled

# That server was killed, and the next one has to know of every cancellation.
with running_server() as server:
    for button in [1, 2, 3]:
        assert press(speaker, button, 1000 + button) == NO_APPOINTMENT
    assert lines_from(f"LIST {THERAPIST} {sick_day}") == all_canceled
    assert lines_from(off_once) == all_canceled

    # Nearly a whole day is too many for a summary. None starts while this runs, even at midnight.
    tomorrow = datetime.datetime.now(now.tzinfo).date() + datetime.timedelta(days=1)
    clocks = whole_day[10:]
    from_desk(*[f"BOOK {THERAPIST} {tomorrow} {clock} 1 999" for clock in clocks])

    began = time.monotonic()
    parts, marker = set(), bytes(8)
    for tag in range(len(clocks)):
        reply = bytes(press(speaker, 4, tag, marker))
        marker = reply[:8]
        parts.add(reply[8:])
        assert bytes(ROOM_999) in reply[8:] and (marker == bytes(8)) == (tag == len(clocks) - 1)
    lines = lines_from(f"HEAR {THERAPIST} 4")
    assert len(parts) == len(set(lines)) == len(lines) == len(clocks)
    reading = time.monotonic() - began
    assert reading < 20, f"the longest reading and its HEAR took {reading:.1f} s"

    server.terminate()
    assert server.wait(10) == 0

print(f"500 presses among junk took {elapsed:.2f} s")
print(f"the largest OFF took {off:.3f} s")
print(f"the longest reading and its HEAR took {reading:.2f} s")
