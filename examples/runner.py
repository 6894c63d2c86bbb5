#!/usr/bin/env python3
"""A stand-in for a game. It runs along the low road of levels.json, and prints who it races.

usage: runner.py PORT NAME SPEED SECONDS    (par speed is 100)
"""
import secrets
import socket
import struct
import sys
import time

LEVEL, LIMIT = 1, 2
CHECKPOINTS = [(1, 1000), (3, 3000), (4, 4000)]  # each one's number and x
EXIT_REASONS = {1: "left the level", 2: "took another branch", 3: "was replaced"}

port, name, speed, seconds = int(sys.argv[1]), sys.argv[2], float(sys.argv[3]), float(sys.argv[4])
broker = socket.socket(socket.AF_INET, socket.SOCK_DGRAM)
broker.connect(("127.0.0.1", port))


def send(kind, ticket, fields=b""):
    broker.send(b"GR1" + kind + struct.pack(">Q", ticket) + fields)


def report(event):
    """Prints a line in one write, so that two games in one terminal can't run theirs together."""
    print(f"{name}: {event}\n", end="", flush=True)


def replies(deadline):
    """Yields the kind, ticket and fields of each datagram that arrives before the deadline."""
    while (time_left := deadline - time.monotonic()) > 0:
        broker.settimeout(time_left)
        try:
            datagram = broker.recv(200)
        except TimeoutError:
            return
        if datagram[3:4] == b"r":
            sys.exit(f"refused, with reason {datagram[12]}")
        yield datagram[3:4], struct.unpack_from(">Q", datagram, 4)[0], datagram[12:]


def ask(kind, ticket, fields, wanted):
    """Repeats a request until the wanted kind of reply comes, and returns that reply's ticket."""
    for _ in range(10):
        send(kind, ticket, fields)
        for got, reply_ticket, _ in replies(time.monotonic() + 0.3):
            if got == wanted:
                return reply_ticket
    sys.exit("the broker didn't answer")


nonce, player = secrets.token_bytes(8), secrets.token_bytes(8)
ticket = ask(b"H", 0, nonce, b"t")
ask(b"J", ticket, nonce + player + struct.pack(">HB", LEVEL, LIMIT) + name.encode(), b"w")

slots = [{"appearance": 0, "ghost": None} for _ in range(LIMIT)]
began, checkpoint, checkpoint_ms = time.monotonic(), 0, 0
for number in range(1, int(seconds * 20) + 1):
    x = min(int(speed * number / 20), 4000)
    if CHECKPOINTS and x >= CHECKPOINTS[0][1]:
        checkpoint, checkpoint_ms = CHECKPOINTS.pop(0)[0], number * 50
    send(b"F", ticket, struct.pack(">IHIii", number, checkpoint, checkpoint_ms, x, 0))

    for kind, to, fields in replies(began + number / 20):
        if to != ticket or kind not in b"epxf":
            continue
        index, appearance = struct.unpack_from(">BQ", fields)
        slot = slots[index]
        if kind in b"ep":
            ghost = fields[9:].decode() + ("'s replay" if kind == b"p" else "")
            if appearance > slot["appearance"]:
                slot.update(appearance=appearance, ghost=ghost, frame=0)
            send(b"E", ticket, fields[1:9])
        elif kind == b"x":
            if appearance >= slot["appearance"]:
                if slot["ghost"] is not None:
                    report(f"{slot['ghost']} fades out: {EXIT_REASONS[fields[9]]}")
                slot.update(appearance=appearance, ghost=None)
            send(b"X", ticket, fields[1:9])
        elif appearance == slot["appearance"] and slot["ghost"] is not None:
            frame, ghost_x, _ghost_y = struct.unpack_from(">Iii", fields, 9)
            if slot["frame"] == 0:
                report(f"{slot['ghost']} fades in at x = {ghost_x}")
            slot["frame"] = max(slot["frame"], frame)

send(b"L", ticket)
