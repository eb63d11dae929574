"""Starts the built server and talks to it, for the scripts in this folder."""
import os
import socket
import subprocess
import time

PORT = int(os.environ["PORT"])

client = socket.socket(socket.AF_INET, socket.SOCK_DGRAM)
client.connect(("127.0.0.1", PORT))
client.settimeout(30)


def exchange(datagram):
    client.send(datagram)
    return client.recv(65_536)


def ask(request):
    reply = exchange(f"t {request}".encode()).decode()
    assert reply.startswith("t ") and reply.endswith("\n"), (request, reply)
    return reply[2:-1]


def expect(request, wanted):
    reply = ask(request)
    assert reply == wanted, (request, reply, wanted)


def start_server():
    server = subprocess.Popen([os.environ["PROGRAM"]], env={**os.environ, "DATA": "meet"})
    for _ in range(1_200):
        try:
            ask("STATUS")
            return server
        except ConnectionRefusedError:
            assert server.poll() is None, "the server exited"
            time.sleep(0.05)
    server.kill()
    raise AssertionError("the server didn't start")
