"""What the machine's other users can read."""
import os
import stat

from harness import Client, broker, publication, version, write_table


def check_private_data():
    write_table(["de,heute,,today"])
    with broker(umask=0):
        assert Client("ada").ask(**publication("k", [version("de", "a1", ["heute"])]))["id"] == 1
        assert mode("data") == 0o700
        assert {mode(f"data/{name}") for name in os.listdir("data")} == {0o600}


def mode(path):
    return stat.S_IMODE(os.stat(path).st_mode)
