#!/usr/bin/env python3
# Plays against the built broker over IPv6: one game watches another, and a third is over the quota.
import os
import socket
import struct
import subprocess
import sys

try:
    socket.socket(socket.AF_INET6, socket.SOCK_DGRAM).bind(("::1", 0))
except OSError:
    with open(os.environ["SKIP_FILE"], "w") as reason:
        reason.write("there's no IPv6 loopback address")
    sys.exit(0)

port = int(os.environ["PORT"])
levels = os.path.join(os.path.dirname(__file__), "..", "examples", "levels.json")


class Game:
    def __init__(self, player, name):
        self.socket = socket.socket(socket.AF_INET6, socket.SOCK_DGRAM)
        self.socket.settimeout(5)
        self.socket.connect(("::1", port))
        self.ticket = bytes(8)
        self.send(b"H", struct.pack(">Q", 7))
        self.ticket = self.socket.recv(200)[4:12]
        self.send(b"J", struct.pack(">QQHB", 7, player, 1, 1) + name)

    def send(self, kind, fields):
        self.socket.send(b"GR1" + kind + self.ticket + fields)

    def send_frame(self, number, x):
        self.send(b"F", struct.pack(">IHIii", number, 0, 0, x, 0))

    # `repeat` is an earlier notice, which may have been sent again before its acknowledgment came.
    def expect(self, kind, fields=b"", repeat=None):
        while (reply := self.socket.recv(200)) == repeat:
            pass
        assert reply == b"GR1" + kind + self.ticket + fields, reply
        return reply


options = ["--listen", f"[::1]:{port}", "--levels", levels, "--max-per-address", "2"]
broker = subprocess.Popen([os.environ["PROGRAM"], *options], stdout=subprocess.PIPE)
try:
    assert b"listening" in broker.stdout.readline()
    ann, bob = Game(1, b"ann"), Game(2, b"bob")
    ann.expect(b"w")
    bob.expect(b"w")
    Game(3, b"cat").expect(b"r", bytes([4]))

    first_stay = struct.pack(">BQ", 0, 1)
    ann.send_frame(1, 100)
    bob.send_frame(1, 200)
    entrance = ann.expect(b"e", first_stay + b"bob")
    ann.send(b"E", first_stay[1:])
    bob.send_frame(2, 210)
    ann.expect(b"f", first_stay + struct.pack(">Iii", 2, 210, 0), repeat=entrance)
finally:
    broker.terminate()
    broker.wait()
