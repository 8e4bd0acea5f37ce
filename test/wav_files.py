"""Writes WAV files."""
import struct
from pathlib import Path


def wav_header(data_bytes, rate=8000, channels=1, bits=8, code=1):
    """`code` is 1 for integers, or 3 for floats."""
    block = channels * bits // 8
    return struct.pack(
        "<4sI8sIHHIIHH4sI", b"RIFF", 36 + data_bytes, b"WAVEfmt ", 16,
        code, channels, rate, rate * block, block, bits, b"data", data_bytes)


def write_wav(data, path="voices.wav", **header_fields):
    Path(path).write_bytes(wav_header(len(data), **header_fields) + data)
