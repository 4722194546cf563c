"""Reads and writes whole files, for the scripts beside this one."""
import os


def write(path, contents):
    os.makedirs(os.path.dirname(path), exist_ok=True)
    with open(path, "wb") as file:
        file.write(contents)


def read(path):
    with open(path, "rb") as file:
        return file.read()


def write_masters(history, old, new):
    """Makes the folder m, with a history and the two editions that are called old and new."""
    for name, contents in [("history.txt", history), ("old", old), ("new", new)]:
        write(f"m/{name}", contents)
