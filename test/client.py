"""Talks to the built server, for the scripts in this folder."""
import os
import socket

PORT = int(os.environ["PORT"])

client = socket.socket(socket.AF_INET, socket.SOCK_DGRAM)
client.connect(("127.0.0.1", PORT))
client.settimeout(30)


def exchange(datagram):
    client.send(datagram)
    return client.recv(65_536)


def ask(request):
    reply = exchange(f"t {request}".encode()).decode()
    assert reply.startswith("t ") and reply.endswith("\n"), (request, reply)
    return reply[2:-1]


def expect(request, wanted):
    reply = ask(request)
    assert reply == wanted, (request, reply, wanted)
