#!/usr/bin/env python3
"""Records 32 made-up runs in level 1 of the built broker, and stands a crowd at its fork. A pair in
level 2 should still get every frame within 100 ms. It takes 6 minutes.

usage: slow/made_up_runs.py PROGRAM [PORT]
"""
import json
import pathlib
import secrets
import socket
import struct
import subprocess
import sys
import tempfile
import time

program, port = sys.argv[1], int(sys.argv[2]) if len(sys.argv) > 2 else 7777


class Game:
    def __init__(self, player, level, limit):
        self.socket = socket.socket(socket.AF_INET, socket.SOCK_DGRAM)
        self.socket.connect(("127.0.0.1", port))
        self.socket.settimeout(30)
        self.ticket, self.frames, nonce = bytes(8), 0, secrets.token_bytes(8)
        self.send(b"H", nonce)
        self.ticket = self.socket.recv(200)[4:12]
        self.send(b"J", nonce + struct.pack(">QHB", player, level, limit))
        assert self.socket.recv(200)[:4] == b"GR1w", "a game wasn't welcomed"

    def send(self, kind, fields=b""):
        self.socket.send(b"GR1" + kind + self.ticket + fields)

    def send_frame(self, checkpoint, x, y):
        """Its pose is the time."""
        self.frames += 1
        self.send(b"F", struct.pack(">IHIiid", self.frames, checkpoint, 0, x, y, time.monotonic()))

    def delays(self, deadline):
        """Answers entrances until the deadline, and yields the delay of each frame that comes."""
        while (time_left := deadline - time.monotonic()) > 0:
            self.socket.settimeout(time_left)
            try:
                reply = self.socket.recv(200)
            except TimeoutError:
                return
            if reply[3:4] == b"e":
                self.send(b"E", reply[13:21])
            elif reply[3:4] == b"f":
                yield time.monotonic() - struct.unpack(">d", reply[33:])[0]


def record_runs():
    frames = [(0, 0, 0), (1, 1000, 0)]
    for offset in (0, 40):
        for y in range(200, 420):
            frames += [(1, 1510, 250), (1, 1000, y)]
            frames += [(1, 1000, y + offset + i) for i in range(1, 39)]

    games, began = [Game(player, 1, 0) for player in range(1, 33)], time.monotonic()
    for number, frame in enumerate(frames[:17000] + [(3, 3000, 0), (4, 4000, 0)]):
        time.sleep(max(began + number / 59 - time.monotonic(), 0))
        for game in games:
            game.send_frame(*frame)
    for game in games:
        game.send(b"L")


def pair_is_on_time(at_fork, at_finish):
    bob, cy = Game(33, 2, 1), Game(34, 2, 0)
    bob.send_frame(0, 0, 0)
    cy.send_frame(0, 100, 0)
    list(bob.delays(time.monotonic() + 1))

    spots = [(1, 1000, 0)] * at_fork + [(4, 4000, 0)] * at_finish
    crowd = [(Game(0, 1, 8), spot) for spot in spots]
    delays, began = [], time.monotonic()
    for tick in range(400):
        for game, spot in crowd[tick % 20::20]:
            game.send_frame(*spot)
        bob.send_frame(0, tick, 0)
        cy.send_frame(0, 100 + tick, 0)
        delays += bob.delays(began + (tick + 1) / 20)
    delays += bob.delays(time.monotonic() + 0.1)

    for game in [bob, cy] + [game for game, _ in crowd]:
        game.send(b"L")
        game.socket.close()
    worst = max(delays, default=float("inf"))
    print(f"{at_fork} at the fork: {len(delays)} of 400 frames came, within {1000 * worst:.0f} ms")
    return len(delays) == 400 and worst <= 0.1


[level] = json.loads((pathlib.Path(__file__).parent / "../examples/levels.json").read_text())
with tempfile.NamedTemporaryFile("w") as levels:
    json.dump([level, {**level, "id": 2}], levels)
    levels.flush()
    options = ["--levels", levels.name, "--replays", "32", "--max-per-address", "1000"]
    broker = subprocess.Popen([program, "--listen", f"127.0.0.1:{port}", *options], stdout=subprocess.PIPE)
    try:
        broker.stdout.readline()
        record_runs()
        sys.exit(0 if all([pair_is_on_time(64, 0), pair_is_on_time(256, 384)]) else 1)
    finally:
        broker.terminate()
        broker.wait()
