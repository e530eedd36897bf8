#!/usr/bin/env python3
"""Runs the built demo on a pseudo-terminal, with this script as the instrument."""

import os
import struct
import subprocess
import tempfile
import tty
import zlib

EMPTY = (65535, 0, 0x0D0A)
HOLDER = (39, 65524, 0x0D0A + 7)
SPECIMEN = (3039, 63524, 0x0D0A + 1007)


def with_checksum(body):
    return body + struct.pack(">I", zlib.crc32(body))


def reply(sequence, counters):
    return with_checksum(struct.pack(">5H", 0xA544, sequence, *counters))


def good(sequence):
    return reply(sequence, SPECIMEN)


def after_most_noise(sequence):
    return b"\xa5" * (4096 - 14) + reply((sequence - 1) % 65536, HOLDER) + good(sequence)


def run(demo, last_answer):
    """Answers the zero and the holder's reading, and then sends last_answer(sequence).

    If last_answer is None, it hangs up instead.
    """
    instrument, line = os.openpty()
    tty.setraw(line)
    child = subprocess.Popen(
        ["bash", "-c", f'exec "$0" 3<&{line}', demo],
        pass_fds=[line],
        stdin=subprocess.PIPE,
        stdout=subprocess.PIPE,
        stderr=subprocess.PIPE,
        text=True,
    )
    os.close(line)
    child.stdin.write("\n\n\n")
    child.stdin.flush()

    with open(instrument, "rb") as requests:
        (first,) = struct.unpack_from(">H", requests.peek(8), 2)
        answers = [lambda n: reply(n, EMPTY), lambda n: reply(n, HOLDER), last_answer]
        for step, answer in enumerate(answers):
            sequence = (first + step) % 65536
            assert requests.read(8) == with_checksum(struct.pack(">2H", 0xA552, sequence))
            if answer is None:
                requests.close()
            else:
                os.write(instrument, answer(sequence))
        output, errors = child.communicate(timeout=60)

    return child.returncode, output, errors


def expect_failure(demo, last_answer, message):
    code, output, errors = run(demo, last_answer)
    assert code == 1 and message in errors and "moment is" not in output, (code, output, errors)


with tempfile.TemporaryDirectory() as folder:
    demo = os.path.join(folder, "demo")
    subprocess.run(["stet", "build", "demo/main.stet", "-o", demo], check=True)

    for answer in [good, after_most_noise]:
        code, output, errors = run(demo, answer)
        assert code == 0 and output.endswith("is (3e-9, -2e-9, 1e-9) A·m²\n"), (output, errors)

    expect_failure(demo, lambda n: reply(n, (30000, 0, 0)), "flux has jumped")
    expect_failure(demo, lambda n: good(n)[:5] + b"\x00" + good(n)[6:], "garbled")
    expect_failure(demo, lambda _: b"", "didn't reply")
    expect_failure(demo, lambda _: b"\x00" * 4200, "max_noise_bytes")
    expect_failure(demo, None, "closed or broken")
